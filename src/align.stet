// Simplifying can move a piece in just one of two shields, and it would then seem to differ. This
// undoes such a move, so that each piece is compared with its counterpart.
import ./counterchange { have_same_figures, worked_out }
import ./group { Group }
import ./layout { two_rows }
import ./lone {
  has_lone_band_with_bordure, has_lone_figure, has_nothing_else, may_cross_bordure,
  move_lone_figure,
}
import ./shield { Field, Piece, Place, Shield, contrasting }
import ./simplify { is_shown, is_simplified }
import ./vocabulary { Count }

// Whether `form` has the field and the figures of `shield`, in places that make the same picture.
spec fn is_form_of(form: Shield, shield: Shield) -> Bool {
  opaque
  form.field == shield.field
    and every place, piece in form.pieces { is_shown(shield.field, shield.pieces, place, piece) }
    and have_same_figures(shield.field, form.pieces, shield.pieces)
    and keeps_arrangements(form, shield)
}

// Whether each piece of `form` is arranged as in `shield`, unless it's a row that was split off.
pub spec fn keeps_arrangements(form: Shield, shield: Shield) -> Bool {
  every place, piece in form.pieces {
    if shield.pieces.get(place) is some(original) {
      piece.group == original.group
    } else {
      match place {
        :over_all => piece.group == shield.pieces.get(:middle)?.group
        :on_over_all => piece.group == shield.pieces.get(:on_middle)?.group
        :in_chief | :in_base =>
          piece.group.count == 1 or piece.group.arrangement is some(:formation(:in_fess))
        else => false
      }
    }
  }
}

// Returns the shields in the forms that are most alike. They stay as they are if that's as good.
pub fn align(first: Shield, second: Shield) -> (Shield, Shield) {
  proved require is_simplified(first) and is_simplified(second)
  claim is_form_of(result.0, first) and is_form_of(result.1, second)

  // It never makes or breaks a match.
  claim (result.0 == result.1) == (first == second)

  var best = (first, second)
  if first == second { return best }

  firsts = forms(first, second)
  seconds = forms(second, first)
  proof forms_stay_apart(first, second)
  for a in firsts {
    invariant is_form_of(best.0, first) and is_form_of(best.1, second) and best.0 != best.1

    for b in seconds {
      if likeness(a, b) > likeness(best.0, best.1) { best = (a, b) }
    }
  }

  best
}

// Counts the figures that lie in the same place on both shields: first those whose pieces are
// equal, and then those that are at least the same band or emblem.
fn likeness(first: Shield, second: Shield) -> (i128, i128) {
  var equal: i128 = 0, alike: i128 = 0
  for place, a in first.pieces {
    b = second.pieces.get(place) else continue
    if a == b { equal += a.group.count }
    if a.figure == b.figure { alike += min(a.group.count, b.group.count) }
  }

  (equal, alike)
}

// The forms in which `shield` could be compared with `other`.
fn forms(shield: Shield, other: Shield) -> List<Shield> {
  claim every form in result { is_form_of(form, shield) }
  claim every form in result {
    identical(form, shield)
      or (identical(some(form), raised(shield)) and not would_hide_overlap(form, other))
      or (identical(some(form), split(shield)) and not has_counterpart(shield, other))
  }

  var all: List<Shield> = [shield]
  if raised(shield) is some(form) and not would_hide_overlap(form, other) { all.push(form) }
  if not has_counterpart(shield, other) and split(shield) is some(form) { all.push(form) }
  all
}

// A band inside a bordure differs from one across it, so it can't be raised to meet that one.
// `other` is simplified, so a lone band that it still has over all does lie across.
fn would_hide_overlap(form: Shield, other: Shield) -> Bool {
  has_lone_band_with_bordure(form.pieces) and has_lone_band_with_bordure(other.pieces)
}

// Two groups in the same place are compared whole, so three roses differ from four in count.
fn has_counterpart(shield: Shield, other: Shield) -> Bool {
  split(other) is not none and place_of_rows(other) == place_of_rows(shield)
}

proof fn forms_stay_apart(first: Shield, second: Shield) {
  require is_simplified(first) and is_simplified(second) and first != second
  claim every a in forms(first, second) {
    every b in forms(second, first) { a != b }
  }

  undoing_keeps_apart(first, second)
  undoing_keeps_apart(second, first)

  if raised(first) is some(a) and raised(second) is some(b) {
    raising_keeps_apart(first, second, a, b)
  }

  prove if split(first) is some(a)
      and split(second) is some(b)
      and place_of_rows(first) != place_of_rows(second) {
    a != b
  }
}

proof fn undoing_keeps_apart(shield: Shield, other: Shield) {
  require is_simplified(other)
  claim if raised(shield) is some(form) and not would_hide_overlap(form, other) { form != other }
  claim split(shield) != other
  claim if split(shield) is some(a) and raised(other) is some(b) { a != b and b != a }

  if split(shield) is some(form) { only_simplified_can_match(form, other) }
}

proof fn only_simplified_can_match(form: Shield, other: Shield) {
  require is_simplified(other) and not is_simplified(form)
  claim form != other
}

proof fn raising_keeps_apart(first: Shield, second: Shield, a: Shield, b: Shield) {
  require is_raised(a, first) and is_raised(b, second) and first != second
  claim a != b
}

spec fn is_raised(form: Shield, shield: Shield) -> Bool {
  form.field == shield.field
    and form.pieces.get(:strewn) == shield.pieces.get(:strewn)
    and form.pieces.get(:bordure) == shield.pieces.get(:bordure)
    and form.pieces.get(:on_bordure) == shield.pieces.get(:on_bordure)
    and form.pieces.get(:over_all) == shield.pieces.get(:middle)
    and form.pieces.get(:on_over_all) == shield.pieces.get(:on_middle)
    and not form.pieces.has(:in_chief)
    and has_nothing_else(shield.pieces, :middle)
}

// Puts a lone main figure over all, with what it bears.
fn raised(shield: Shield) -> Shield? {
  claim if result is some(form) { is_form_of(form, shield) }
  claim if result is some(form) { not is_simplified(form) or may_cross_bordure(form.pieces) }
  claim if result is some(form) { is_raised(form, shield) }

  if not has_lone_figure(shield.pieces, :middle) { return none }

  var pieces = shield.pieces
  move_lone_figure(edit pieces, from: :middle, to: :over_all)
  Shield { field: shield.field, pieces }
}

// Splits a group in two rows into one row in chief and one in base.
fn split(shield: Shield) -> Shield? {
  claim if result is some(form) { is_form_of(form, shield) and not is_simplified(form) }
  claim if result is some(form) {
    form.pieces.has(:in_chief) and form.pieces.has(:middle) == (place_of_rows(shield) is :around)
  }

  if shield.pieces.has(:in_chief) or shield.pieces.has(:in_base) { return none }

  var pieces = shield.pieces
  place = place_of_rows(shield)
  whole = try pieces.swap_remove(place)
  (top, bottom) = try two_rows(shield, place, whole)
  pieces[:in_chief] = row_at(shield.field, :in_chief, whole, top)
  pieces[:in_base] = row_at(shield.field, :in_base, whole, bottom)
  Shield { field: shield.field, pieces }
}

fn row_at(field: Field, place: Place, whole: Piece, count: Count) -> Piece {
  color = worked_out(field, place, whole.color)
  Piece { ..whole, group: row_of(count), color, parts: contrasting(whole.parts, color) }
}

// Where rows in chief and in base would be, if they had been joined.
fn place_of_rows(shield: Shield) -> Place {
  if shield.pieces.has(:middle) and shield.pieces.has(:around) { :around } else { :middle }
}

fn row_of(count: Count) -> Group {
  if count == 1 { return Group.unarranged(1) }
  Group.arranged(count, :formation(:in_fess)) catch _ { panic("two or more can lie in fess") }
}
