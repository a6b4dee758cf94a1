// What a blazon's words mean, defined from the tokens alone. Only claims use these definitions, and
// they share nothing with the parser, which is proved to agree with them.
import ./tokens { Meaning, Token }
import ./vocabulary { Color }

pub spec fn meaning_at(tokens: [Token], at: Int) -> Meaning { tokens.get(at)?.meaning else :end }

// The color that a token gives, by name or by reference. A named roundel keeps its color to itself.
pub spec fn color_at(tokens: [Token], at: Int) -> Color? {
  match meaning_at(tokens, at) {
    :reference(:last) => last_color(tokens, at)
    :color(_) | :reference(_) => fixed_color(tokens, at)
    else => none
  }
}

// The color of any token that has one, apart from "of the last".
spec fn fixed_color(tokens: [Token], at: Int) -> Color? {
  match meaning_at(tokens, at) {
    :reference(:field) => field_color(tokens)
    :reference(:ordinal(position)) => different_colors(tokens, at).get(position - 1)
    else => named_color(meaning_at(tokens, at))
  }
}

spec fn named_color(meaning: Meaning) -> Color? {
  match meaning {
    :color(color) => color
    :roundel(roundel) => roundel.color
    else => none
  }
}

// It's none if the field is divided.
pub spec fn field_color(tokens: [Token]) -> Color? {
  if meaning_at(tokens, 0) is :color(color) { color } else { none }
}

// The colors that are named before `end`, each once, in the order of their first mention.
pub spec fn different_colors(tokens: [Token], end: Int) -> [Color] {
  claim if end > 0 and field_color(tokens) is some(color) { result.has(color) }

  if end <= 0 { return [] }
  earlier = different_colors(tokens, end - 1)
  color = named_color(meaning_at(tokens, end - 1)) else return earlier
  if earlier.has(color) { earlier } else { earlier + [color] }
}

// The latest color that's named or referred to before `end`.
pub spec fn last_color(tokens: [Token], end: Int) -> Color? {
  claim if result is some(color) { different_colors(tokens, end).has(color) }

  if end <= 0 {
    none
  } else {
    fixed_color(tokens, end - 1) else last_color(tokens, end - 1)
  }
}

pub spec fn is_arrangement_word(meaning: Meaning) -> Bool {
  meaning is :formation(_) | :number(_) | :place(:in_chief | :in_base) | :comma | :conjunction
}

pub proof fn arrangement_names_nothing(tokens: [Token], start: Int, end: Int) {
  require 0 <= start <= end
  require every at in start..end { is_arrangement_word(meaning_at(tokens, at)) }
  claim different_colors(tokens, end) == different_colors(tokens, start)
  claim last_color(tokens, end) == last_color(tokens, start)

  if start < end { arrangement_names_nothing(tokens, start, end - 1) }
}
