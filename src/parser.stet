// Reads a blazon, by this grammar:
//
//     blazon = field
//     field  = color | ["party"] division [line] color "and" color
import ./problems { Problem, Refusal, Span }
import ./shield { Field, Partition, Shield }
import ./tokens { Meaning, Token, tokenize }
import ./vocabulary { Color, Line }

type Parser { tokens: List<Token>, at: Size = 0 }

pub fn parse(blazon: Str) -> Shield {
  var parser = Parser { tokens: tokenize(blazon) }
  field = parser.read_field()
  if not parser.accept(:end) { fail parser.refusal(:expected_end) }
  Shield { field }
}

// Looks `ahead` tokens past the next one.
fn Parser.peek(self, ahead: Size = 0) -> Meaning { @tokens.get(@at + ahead)?.meaning else :end }

fn Parser.span(self) -> Span { @tokens[@at].span }
fn Parser.refusal(self, problem: Problem) -> Refusal { Refusal { span: @span(), problem } }

// Moves past the next token, if it has this meaning.
fn Parser.accept(edit self, meaning: Meaning) -> Bool {
  if @peek() != meaning { return false }
  @at += 1
  true
}

fn Parser.read_field(edit self) -> Field {
  if @peek() is :color(_) { return Field { color: @read_color() } }

  _ = @accept(:party)
  :division(division) = @peek() else fail @refusal(:expected_field)
  @at += 1
  line = @read_line()
  _ = @accept(:comma)
  color = @read_color()
  if not @accept(:conjunction) { fail @refusal(:expected_and) }

  span = @span()
  second_color = @read_color()
  if second_color == color { fail Refusal { span, problem: :same_colors } }
  Field { color, partition: Partition { division, line, second_color } }
}

fn Parser.read_line(edit self) -> Line? {
  :line(line) = @peek() else return none
  @at += 1
  line
}

fn Parser.read_color(edit self) -> Color {
  :color(color) = @peek() else fail @refusal(:expected_color)
  @at += 1
  color
}
