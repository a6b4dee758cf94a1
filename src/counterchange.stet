// A counterchanged figure swaps the two colors that it lies on.
import ./shield { Field, Paint, Piece, Place, Shield, number_shown, place_beneath }
import ./vocabulary { Color, Figure }

// Whether a figure at `place` can be counterchanged.
pub fn lies_on_two_colors(shield: Shield, place: Place) -> Bool {
  beneath = place_beneath(place) else return shield.field is not :plain(_)
  shield.pieces.get(beneath)?.color is some(:patterned(_) | :counterchanged)
}

// The upper and lower colors of a field on which counterchanging is worked out.
fn halves(field: Field) -> (Color, Color)? {
  :divided(partition) = field else return none
  if partition.division is :per_fess | :per_chevron {
    (partition.first, partition.second)
  } else {
    none
  }
}

// A counterchanged figure that lies wholly in one half just has the other half's color.
pub fn worked_out(field: Field, place: Place, color: Paint) -> Paint {
  spec is_high = place is :chief | :canton | :in_chief | :in_dexter_chief | :in_sinister_chief
  claim if color is :counterchanged
      and field is :divided(partition)
      and partition.division is :per_fess | :per_chevron
      and (is_high or place is :in_base) {
    // It gets one of the field's colors, and never the one that would hide it.
    beneath = if is_high { partition.first } else { partition.second }
    result is :plain(shown)
      and (shown == partition.first or shown == partition.second)
      and shown != beneath
  } else {
    result == color
  }

  if color is not :counterchanged { return color }

  (upper, lower) = halves(field) else return color
  match place {
    :chief | :canton | :in_chief | :in_dexter_chief | :in_sinister_chief => :plain(lower)
    :in_base => :plain(upper)
    else => color
  }
}

// Whether two tallies of a figure by color agree. If some are counterchanged on a field where that
// can be worked out, they're counted together with those in the field's two colors.
pub spec fn tallies_agree(field: Field, a: fn(Paint) -> Int, b: fn(Paint) -> Int) -> Bool {
  if halves(field) is some((upper, lower))
      and (a(:counterchanged) != 0 or b(:counterchanged) != 0) {
    a(:counterchanged) + a(:plain(upper)) + a(:plain(lower))
        == b(:counterchanged) + b(:plain(upper)) + b(:plain(lower))
      and every color: Paint {
        color is :counterchanged
          or color == :plain(upper)
          or color == :plain(lower)
          or a(color) == b(color)
      }
  } else {
    every color: Paint { a(color) == b(color) }
  }
}

pub spec fn have_same_figures(field: Field, a: Map<Place, Piece>, b: Map<Place, Piece>) -> Bool {
  every figure: Figure {
    tallies_agree(
      field,
      color => number_shown(a, figure, color),
      color => number_shown(b, figure, color),
    )
  }
}
