// Why a blazon is refused, and where.
import ./vocabulary { Formation, Motif }

// The bytes of the blazon from `start` up to `end`.
pub data Span { start: Size, end: Size }

pub data Refusal { span: Span, problem: Problem }

pub type Problem =
  | unknown_word
  | unknown_phrase
  | expected_field
  | expected_color
  | expected_and
  | expected_pattern_and
  | expected_count
  | expected_figure
  | expected_emblem
  | expected_bordure
  | bad_number
  | same_colors
  | same_pattern_colors
  | takes_no_line(Motif)
  | takes_no_number(Motif)
  | bad_piece_count(Motif)
  | no_color
  | nothing_waiting
  | one_color_beneath
  | divided_field
  | too_few_colors
  | no_earlier_count
  | not_repeatable
  | unplaced
  | place_taken
  | edge_band_moved
  | between_one
  | stray_between
  | stray_charged_with
  | stray_semy
  | stray_part
  | part_before_color
  | repeated_part
  | two_colored_part
  | strewn_detail
  | already_placed
  | two_places
  | ambiguous_place
  | ambiguous_bordure
  | ambiguous_part
  | ambiguous_count
  | cannot_bear
  | not_arrangeable
  | already_arranged
  | too_few(Formation)
  | wrong_total(total: i128, count: Int)

pub fn Problem.message(self) -> Text {
  match self {
    :unknown_word => "this word isn't in the vocabulary, which `blazon words` lists"
    :unknown_phrase => "this isn't one of the phrases that `blazon words` lists"
    :expected_field => "a blazon begins with a color or a division, such as Azure or Per pale"
    :expected_color => "expected a color"
    :expected_and => "expected \"and\", and then the field's second color"
    :expected_pattern_and => "expected \"and\", and then the pattern's second color"
    :expected_count => "expected a band or an emblem with its number, as in \"a bend\""
    :expected_figure => "expected the name of a band or an emblem"
    :expected_emblem => "expected the name of the emblems that are strewn"
    :expected_bordure => "expected a bordure"
    :bad_number => "a number has to be from 1 to {Int.max_value()}"
    :same_colors => "a divided field needs two different colors"
    :same_pattern_colors => "a pattern needs two different colors"
    :takes_no_line(motif) => "{motif.name} can't have a line"
    :takes_no_number(motif) => "{motif.name} can't have a number of pieces"
    :bad_piece_count(motif) =>
      "{motif.name} needs an even number of pieces, and at least {motif.fewest_pieces}"
    :no_color => "this is never given a color"
    :nothing_waiting => "nothing is waiting for this color"
    :one_color_beneath => "this has to lie on two colors to be counterchanged"
    :divided_field => "the field has two colors, so say \"of the first\" or \"of the second\""
    :too_few_colors => "not that many different colors have been named yet"
    :no_earlier_count => "no number above one comes before this"
    :not_repeatable => "there can be only one such band"
    :unplaced => "only the first figure lies in the middle, so say where this one goes"
    :place_taken => "something else already lies in this place"
    :edge_band_moved => "a chief, a canton or a bordure can only lie at the shield's edge"
    :between_one => "nothing can lie between just one figure"
    :stray_between => "\"between\" has to come straight after the figure in the middle"
    :stray_charged_with => "it isn't clear what is charged, so write \"on\" before that figure"
    :stray_semy => "strewn emblems have to come straight after the field's colors"
    :stray_part => "this has to follow a lion or an eagle, or its color, arrangement or place"
    :part_before_color => "the beast needs its own color first, as in \"a lion Gules armed Azure\""
    :repeated_part => "this is said twice of the same figure"
    :two_colored_part => "claws and tongues take one color, not a pattern or \"counterchanged\""
    :strewn_detail => "strewn emblems have no number, place or arrangement"
    :already_placed => "the figure before this already has a place"
    :two_places =>
      "a figure can't have two places, so name a figure for each, or else put a comma after this "
        + "place if it's the earlier figure's"
    :ambiguous_place =>
      "this is ambiguous before a canton, so put \"and\" after it to place the earlier figure, "
        + "or else leave it out, since a canton can't be moved"
    :ambiguous_bordure =>
      "this is ambiguous after what a canton bears, so write \"all within\" if the bordure is "
        + "around the whole shield"
    :ambiguous_part =>
      "this is ambiguous after two rows that share a color, so give each row its own, or write "
        + "\"three lions, two in chief and one in base\""
    :ambiguous_count =>
      "this is ambiguous after a number with no name, so give the number, or write "
        + "\"three lions, two in chief and one in base\""
    :cannot_bear => "only a single figure in the middle, at the edge or over all can bear another"
    :not_arrangeable => "only two or more emblems can have an arrangement"
    :already_arranged => "the emblems before this already have an arrangement"
    :too_few(formation) => "it takes at least {formation.fewest} emblems to be {formation.term}"
    :wrong_total(total, count) => "these rows add up to {total}, but there are {count} emblems"
  }
}

// `blazon` is the text that was refused.
pub fn Refusal.message(self, blazon: Str) -> Text {
  if @span.start == blazon.size { return "at the end: {@problem.message()}" }

  column = blazon[..@span.start].char_count() + 1
  "column {column}, at \"{blazon[@span.start..@span.end]}\": {@problem.message()}"
}
