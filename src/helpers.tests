// Short ways for tests to read a blazon.
import ./reading { read_blazon }
import ./shield { Shield }
import ./standard

pub fn parse(blazon: Str) -> Shield { read_blazon(blazon).shield }

// Returns the standard wording, or else the message that refuses the blazon.
pub fn read(blazon: Str) -> Text {
  standard.wording(parse(blazon)) catch refusal { refusal.message(blazon) }
}

// Returns the words at which the blazon is refused as ambiguous, if it is.
pub fn ambiguous_words(blazon: Str) -> Text? {
  _ = parse(blazon) catch refusal {
    if not refusal.problem.message().contains("ambiguous") { return none }
    return "{blazon[refusal.span.start..refusal.span.end]}"
  }

  none
}
