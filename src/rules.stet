// What a blazon's words mean, defined from the tokens alone. Only claims use these definitions, and
// the parser is proved to agree with them. They share only the vocabulary with it, and
// `Pattern.new`, whose own claims say just what it gives.
import ./drafts { Draft }
import ./pattern { Pattern }
import ./shield { Paint }
import ./tokens { Meaning, Token }
import ./vocabulary { Color, Count, Figure, Line, Motif, Part, repeated_form }

pub spec fn meaning_at(tokens: [Token], at: Int) -> Meaning { tokens.get(at)?.meaning else :end }

// The color that a token gives, by name or by reference. A named roundel keeps its color to itself.
pub spec fn color_at(tokens: [Token], at: Int) -> Color? {
  match meaning_at(tokens, at) {
    :reference(:last) => last_color(tokens, at)
    :color(_) | :reference(_) => fixed_color(tokens, at)
    else => none
  }
}

// The color of any token that has one, apart from "of the last".
spec fn fixed_color(tokens: [Token], at: Int) -> Color? {
  match meaning_at(tokens, at) {
    :reference(:field) => field_color(tokens)
    :reference(:ordinal(position)) => different_colors(tokens, at).get(position - 1)
    else => named_color(meaning_at(tokens, at))
  }
}

spec fn named_color(meaning: Meaning) -> Color? {
  match meaning {
    :color(color) => color
    :roundel(roundel) => roundel.color
    else => none
  }
}

// It's none if the field is divided or patterned.
pub spec fn field_color(tokens: [Token]) -> Color? {
  if meaning_at(tokens, 0) is :color(color) { color } else { none }
}

// The colors that are named before `end`, each once, in the order of their first mention.
pub spec fn different_colors(tokens: [Token], end: Int) -> [Color] {
  claim if end > 0 and field_color(tokens) is some(color) { result.has(color) }

  if end <= 0 { return [] }
  earlier = different_colors(tokens, end - 1)
  color = named_color(meaning_at(tokens, end - 1)) else return earlier
  if earlier.has(color) { earlier } else { earlier + [color] }
}

// The latest color that's named or referred to before `end`.
pub spec fn last_color(tokens: [Token], end: Int) -> Color? {
  claim if result is some(color) { different_colors(tokens, end).has(color) }

  if end <= 0 {
    none
  } else {
    fixed_color(tokens, end - 1) else last_color(tokens, end - 1)
  }
}

// Where the figures are named, among the tokens before `end`.
spec fn figure_positions(tokens: [Token], end: Int) -> [Int] {
  claim every at in result { 0 <= at < end }
  claim every index, at in result { (result.last() == at) == (index == result.size - 1) }

  if end <= 0 { return [] }
  earlier = figure_positions(tokens, end - 1)
  if is_figure(tokens, end - 1) { earlier + [end - 1] } else { earlier }
}

spec fn is_figure(tokens: [Token], at: Int) -> Bool {
  meaning_at(tokens, at) is :figure(_) | :roundel(_)
}

// Whether the figure at `at` is counted by a bare number.
spec fn is_bare(tokens: [Token], at: Int) -> Bool {
  is_figure(tokens, at) and tokens[at].is_repeated
}

// The latest number above one that counts a figure, or a pattern's pieces, before `end`. It's none
// if that's a bare number or comes before one, since it may then count only one row of a group.
pub spec fn last_plural(tokens: [Token], end: Int) -> Count? {
  if end <= 0 or is_bare(tokens, end - 1) { return none }
  if meaning_at(tokens, end - 1) is :piece_count(count) and count > 1 { return count }
  if is_figure(tokens, end - 1) and meaning_at(tokens, end - 2) is :number(number) and number > 1 {
    return number
  }

  last_plural(tokens, end - 1)
}

// What has been said of a pattern before its second color.
pub data OpenPattern { motif: Motif, line: Line? = none, stated: Int? = none, first: Color? = none }

// The pattern that has been named before `end`, and is still short of its second color.
pub spec fn open_pattern(tokens: [Token], end: Int) -> OpenPattern? {
  if end <= 0 { return none }
  if meaning_at(tokens, end - 1) is :motif(motif) { return OpenPattern { motif } }

  open = try open_pattern(tokens, end - 1)
  match meaning_at(tokens, end - 1) {
    :line(line) => OpenPattern { ..open, line }
    :piece_count(stated) => OpenPattern { ..open, stated }
    :color(_) | :reference(_) if open.first is none => OpenPattern {
      ..open,
      first: color_at(tokens, end - 1),
    }
    :comma | :conjunction => open
    else => none
  }
}

// What a token gives to the figures that are waiting. A pattern is given by its second color.
pub spec fn paint_at(tokens: [Token], at: Int) -> Paint? {
  if meaning_at(tokens, at) is :counterchanged { return :counterchanged }

  color = try color_at(tokens, at)
  open = open_pattern(tokens, at) else return :plain(color)
  first = try open.first
  if Pattern.new(open.motif, open.line, open.stated, first, color) returns pattern {
    :patterned(pattern)
  } else {
    none
  }
}

// The first color that's given after `at` and before `end`, apart from those of claws and tongues.
spec fn first_paint_between(tokens: [Token], at: Int, end: Int) -> Paint? {
  decreases end - at

  if end <= at + 1 {
    none
  } else if is_part_waiting(tokens, end - 1, :claws) or is_part_waiting(tokens, end - 1, :tongue) {
    first_paint_between(tokens, at, end - 1)
  } else {
    first_paint_between(tokens, at, end - 1) else paint_at(tokens, end - 1)
  }
}

// Whether this part has been named just before `end`, and is still short of its color.
pub spec fn is_part_waiting(tokens: [Token], end: Int, part: Part) -> Bool {
  claim if result { open_pattern(tokens, end) is none }

  if end <= 0 { return false }
  match meaning_at(tokens, end - 1) {
    :part(named) => named == part or is_part_waiting(tokens, end - 1, part)
    :comma | :conjunction => is_part_waiting(tokens, end - 1, part)
    else => false
  }
}

// These five describe the figure that's named at `at`.
pub spec fn count_of(tokens: [Token], at: Int) -> Count? {
  match meaning_at(tokens, at - 1) {
    :article | :semy => 1
    :number(number) => number
    :as_many => last_plural(tokens, at)
    else => none
  }
}

spec fn figure_of(tokens: [Token], at: Int) -> Figure? {
  match meaning_at(tokens, at) {
    :figure(:band(band)) if count_of(tokens, at) != 1 => :band(try repeated_form(band))
    :figure(figure) => figure
    :roundel(_) => :emblem(:roundel)
    else => none
  }
}

spec fn line_of(tokens: [Token], at: Int) -> Line? {
  (:figure(:band(_)), :line(line)) =
    (meaning_at(tokens, at), meaning_at(tokens, at + 1)) else return none
  line
}

// It's none if the figure is still waiting for a color at `end`.
spec fn color_of(tokens: [Token], at: Int, end: Int) -> Paint? {
  if meaning_at(tokens, at) is :roundel(roundel) {
    :plain(roundel.color)
  } else {
    first_paint_between(tokens, at, end)
  }
}

// The color that follows this part's word, if that comes before `end` and before any other figure.
spec fn part_color_of(tokens: [Token], at: Int, end: Int, part: Part) -> Color? {
  decreases end - at

  if end <= at + 1 { return none }
  if is_part_waiting(tokens, end - 1, part)
      and figure_positions(tokens, end - 1).last() == at
      and paint_at(tokens, end - 1) is some(:plain(color)) {
    return color
  }

  part_color_of(tokens, at, end - 1, part)
}

// Whether there's one draft for each figure before `end`, in order, and it's what the words say.
pub spec fn are_drafts_of(drafts: [Draft], tokens: [Token], end: Int) -> Bool {
  positions = figure_positions(tokens, end)
  drafts.size == positions.size and every index, draft in drafts {
    at = positions[index]
    draft.figure == figure_of(tokens, at)
      and draft.line == line_of(tokens, at)
      and draft.group.count == count_of(tokens, at)
      and draft.color == color_of(tokens, at, end)
      and draft.parts.claws == part_color_of(tokens, at, end, :claws)
      and draft.parts.tongue == part_color_of(tokens, at, end, :tongue)
  }
}

// How many of this figure a whole blazon names in this color. Its last token only marks the end.
pub spec fn number_named(tokens: [Token], figure: Figure, color: Paint) -> Int {
  end = tokens.size - 1
  figure_positions(tokens, end).sum(at => {
    is_counted = figure_of(tokens, at) == figure and color_of(tokens, at, end) == color
    if is_counted and count_of(tokens, at) is some(count) { count } else { 0 }
  })
}

pub spec fn is_arrangement_word(meaning: Meaning) -> Bool {
  meaning is :formation(_) | :number(_) | :place(:in_chief | :in_base) | :comma | :conjunction
}

pub proof fn arrangement_names_nothing(tokens: [Token], start: Int, end: Int) {
  require 0 <= start <= end
  require every at in start..end { is_arrangement_word(meaning_at(tokens, at)) }
  claim different_colors(tokens, end) == different_colors(tokens, start)
  claim last_color(tokens, end) == last_color(tokens, start)
  claim if open_pattern(tokens, start) is none { open_pattern(tokens, end) is none }
  claim last_plural(tokens, end) == last_plural(tokens, start)
  claim figure_positions(tokens, end) == figure_positions(tokens, start)
  claim every at in 0..start {
    first_paint_between(tokens, at, end) == first_paint_between(tokens, at, start)
  }

  claim every part: Part {
    if is_part_waiting(tokens, end, part) { is_part_waiting(tokens, start, part) }
  }

  claim every part: Part {
    every at in 0..start {
      part_color_of(tokens, at, end, part) == part_color_of(tokens, at, start, part)
    }
  }

  if start < end { arrangement_names_nothing(tokens, start, end - 1) }
}

// The typed tokens, with a name added after the number at each of these positions in turn.
pub spec fn spelled_out(typed: [Token], bare_numbers: [Int]) -> [Token] {
  at = bare_numbers.last() else return typed
  with_name_repeated(spelled_out(typed, bare_numbers[..bare_numbers.size - 1]), at)
}

// Only a number between "and" and a place can get a name, which is that of the latest figure.
spec fn with_name_repeated(tokens: [Token], at: Int) -> [Token] {
  (:conjunction, :number(_), :place(_)) = (
    meaning_at(tokens, at - 1),
    meaning_at(tokens, at),
    meaning_at(tokens, at + 1),
  ) else return tokens
  name = last_name(tokens, at) else return tokens
  repeated = Token { meaning: name, span: tokens[at].span, is_repeated: true }
  tokens[..at + 1] + [repeated] + tokens[at + 1..]
}

// The name of the latest figure before `end`.
pub spec fn last_name(tokens: [Token], end: Int) -> Meaning? {
  if end <= 0 { return none }
  if is_figure(tokens, end - 1) { meaning_at(tokens, end - 1) } else { last_name(tokens, end - 1) }
}

// This is why a name can be added to the tokens that are still to be read.
pub proof fn later_words_change_nothing(a: [Token], b: [Token], end: Int) {
  require end >= 0
  require every at in 0..=end { meaning_at(a, at) == meaning_at(b, at) }
  require every at in 0..end { is_bare(a, at) == is_bare(b, at) }
  claim different_colors(a, end) == different_colors(b, end)
  claim last_color(a, end) == last_color(b, end)
  claim every at in 0..=end { last_plural(a, at) == last_plural(b, at) }
  claim open_pattern(a, end) == open_pattern(b, end)
  claim figure_positions(a, end) == figure_positions(b, end)
  claim every at in 0..end {
    first_paint_between(a, at, end) == first_paint_between(b, at, end)
  }

  claim every part: Part {
    is_part_waiting(a, end, part) == is_part_waiting(b, end, part)
  }

  claim every part: Part {
    every at in 0..end {
      part_color_of(a, at, end, part) == part_color_of(b, at, end, part)
    }
  }

  if end > 0 { later_words_change_nothing(a, b, end - 1) }
}
