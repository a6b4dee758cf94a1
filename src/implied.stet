// What a blazon left unsaid, or said in a short way, and how that was filled in.
import unicode
import ./group { Arrangement }
import ./problems { Span }
import ./shield { Paint }
import ./standard
import ./vocabulary { Color, Count, Figure, counted, number_word }

pub type Filling =
  | name(Count, Figure)
  | strewing(Figure)
  | own_color(Color)  // of a named roundel
  | later_color(Paint)
  | reference(Color)
  | counterchange(Color)
  | piece_count(Count)  // of a pattern
  | in_chief
  | arrangement(Arrangement?)  // none if there's no usual one

// `span` is the words that were filled in.
pub data Inference { span: Span, filling: Filling }

// Returns a line for each inference, in the order of the blazon's words.
pub fn lines(blazon: Str, inferences: [Inference]) -> List<Text> {
  inferences.sorted_by(inference => inference.span.start).filter_map(inference => {
    typed = unicode.words(blazon[inference.span.start..inference.span.end]).join(" ")
    meaning = describe(inference.filling)
    if typed.equals_no_case_ascii(meaning) { none } else { "- {typed}: {meaning}" }
  })
}

fn describe(filling: Filling) -> Text {
  match filling {
    :name(count, figure) => counted(count, figure.term(count > 1))
    :strewing(figure) => standard.strewing_wording(figure)
    :own_color(color) => "always {color.term}"
    :later_color(color) => "{standard.paint_wording(color)}, the next color given"
    :reference(color) => color.term
    :counterchange(color) => "{color.term}, counterchanged from the field's other half"
    :piece_count(usual) => "of {number_word(usual)} pieces, the usual number"
    :in_chief => "in chief, since the next figure is in base"
    :arrangement(some(usual)) => "{standard.arrangement_wording(usual)}, the usual arrangement here"
    :arrangement(none) => "no arrangement is given, and none is assumed"
  }
}
