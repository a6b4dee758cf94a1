// Reads a blazon, by this grammar:
//
//     blazon = field {clause}
//     field  = color | ["party"] division [line] color "and" color
//     clause = ["and"] ["within"] piece ["between" piece]
//     piece  = count figure [line] [color]
import ./drafts { Draft, finish, paint }
import ./problems { Problem, Refusal, Span }
import ./shield { Field, Partition, Place, Shield, edge_place }
import ./tokens { Meaning, Token, tokenize }
import ./vocabulary { Color, Count, Line, repeated_form }

type Parser { tokens: List<Token>, at: Size = 0, drafts: List<Draft> = [] }

pub fn parse(blazon: Str) -> Shield {
  var parser = Parser { tokens: tokenize(blazon) }
  field = parser.read_field()
  loop {
    parser.skip_commas()
    if parser.peek() is :end { return Shield { field, pieces: finish(parser.drafts) } }
    parser.read_clause()
  }
}

// Looks `ahead` tokens past the next one.
fn Parser.peek(self, ahead: Size = 0) -> Meaning { @tokens.get(@at + ahead)?.meaning else :end }

fn Parser.span(self) -> Span { @tokens[@at].span }
fn Parser.refusal(self, problem: Problem) -> Refusal { Refusal { span: @span(), problem } }

// Moves past the next token, if it has this meaning.
fn Parser.accept(edit self, meaning: Meaning) -> Bool {
  if @peek() != meaning { return false }
  @at += 1
  true
}

fn Parser.skip_commas(edit self) {
  while @peek() is :comma { @at += 1 }
}

fn Parser.read_field(edit self) -> Field {
  if @peek() is :color(_) { return Field { color: @read_color() } }

  _ = @accept(:party)
  :division(division) = @peek() else fail @refusal(:expected_field)
  @at += 1
  line = @read_line()
  @skip_commas()
  color = @read_color()
  if not @accept(:conjunction) { fail @refusal(:expected_and) }

  span = @span()
  second_color = @read_color()
  if second_color == color { fail Refusal { span, problem: :same_colors } }
  Field { color, partition: Partition { division, line, second_color } }
}

fn Parser.read_line(edit self) -> Line? {
  :line(line) = @peek() else return none
  @at += 1
  line
}

fn Parser.read_color(edit self) -> Color {
  :color(color) = @peek() else fail @refusal(:expected_color)
  @at += 1
  color
}

fn Parser.read_clause(edit self) {
  _ = @accept(:conjunction)
  is_within = @accept(:within)
  if is_within and @peek(1) != :figure(:band(:bordure)) { fail @refusal(:expected_bordure) }

  is_first = @drafts.is_empty()
  host = @read_piece(none)
  if host.place is :middle {
    if not is_first { fail Refusal { span: host.span, problem: :unplaced } }
    if @accept(:between) { @read_surroundings() }
  }
}

fn Parser.read_surroundings(edit self) {
  piece = @read_piece(:around)
  if piece.count == 1 { fail Refusal { span: piece.span, problem: :between_one } }
}

// Adds a draft, and returns it. `place` is where the words before it put it, if they did.
fn Parser.read_piece(edit self, place: Place?) -> Draft {
  var draft = @read_counted_figure()
  edge = edge_place(draft.figure)
  if edge is not none and place is not none {
    fail Refusal { span: draft.span, problem: :edge_band_moved }
  }

  draft.place = place else edge else :middle
  if draft.figure is :band(_) { draft.line = @read_line() }
  @drafts.push(draft)
  @read_details()
  draft
}

fn Parser.read_counted_figure(edit self) -> Draft {
  start = @span().start
  count = @read_count()
  :figure(figure) = @peek() else fail @refusal(:expected_figure)
  span = Span { start, end: @span().end }
  @at += 1

  if count > 1 and figure is :band(band) {
    narrow = repeated_form(band) else fail Refusal { span, problem: :not_repeatable }
    return Draft { span, count, figure: :band(narrow) }
  }

  Draft { span, count, figure }
}

fn Parser.read_count(edit self) -> Count {
  count: Count = match @peek() {
    :article => 1
    :number(number) => number
    else => fail @refusal(:expected_count)
  }

  @at += 1
  count
}

// Reads all that follows a figure's name.
fn Parser.read_details(edit self) {
  loop {
    @skip_commas()
    if @peek() is not :color(_) { return }

    span = @span()
    color = @read_color()
    if paint(edit @drafts, color) == 0 { fail Refusal { span, problem: :nothing_waiting } }
  }
}
