// Why a blazon is refused, and where.

// The bytes of the blazon from `start` up to `end`.
pub data Span { start: Size, end: Size }

pub data Refusal { span: Span, problem: Problem }

pub type Problem =
  | unknown_word
  | expected_field
  | expected_color
  | expected_and
  | expected_end
  | same_colors

pub fn Problem.message(self) -> Text {
  match self {
    :unknown_word => "this word isn't in the vocabulary"
    :expected_field => "a blazon begins with a color or a division, such as Azure or Per pale"
    :expected_color => "expected a color"
    :expected_and => "expected \"and\", and then the field's second color"
    :expected_end => "expected the end of the blazon"
    :same_colors => "a divided field needs two different colors"
  }
}

// `blazon` is the text that was refused.
pub fn Refusal.message(self, blazon: Str) -> Text {
  if @span.start == blazon.size { return "at the end: {@problem.message()}" }

  column = blazon[..@span.start].char_count() + 1
  "column {column}, at \"{blazon[@span.start..@span.end]}\": {@problem.message()}"
}
