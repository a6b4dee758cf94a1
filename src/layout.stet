// How a piece's figures lie. Emblems have an arrangement that says so. Bands have none, but a pair
// of them, as in "a fess between two bars", lies in pale. This module hides that difference from
// the code that joins, splits and compares pieces.
import ./custom { is_band_pair }
import ./group { Arrangement, Group }
import ./shield { Piece, Place, Shield }
import ./vocabulary { Count, Figure }

// Whether two of this figure around `host` are bands that lie one in chief and one in base.
pub spec fn is_pair_around(host: Figure?, figure: Figure) -> Bool {
  figure is :band(:bar | :pallet | :bendlet | :bendlet_sinister | :chevronel)
    and host is some(:band(:fess | :bar | :bend | :bendlet | :bend_sinister | :bendlet_sinister))
}

// Emblems keep their arrangement, and only a pair of bands gains one, which is "in pale".
pub spec fn arrangement_drawn(shield: Shield, place: Place, piece: Piece) -> Arrangement? {
  match piece.figure {
    :emblem(_) => piece.group.arrangement
    :band(_) => {
      is_pair = place is :around
        and piece.group.count == 2
        and is_pair_around(shield.pieces.get(:middle)?.figure, piece.figure)
      if is_pair { :formation(:in_pale) } else { none }
    }
  }
}

// How `piece` lies at `place`, if that's known.
pub fn arrangement_at(shield: Shield, place: Place, piece: Piece) -> Arrangement? {
  claim result == arrangement_drawn(shield, place, piece)

  if place is :around
      and is_band_pair(shield.pieces.get(:middle)?.figure, piece.figure, piece.group.count) {
    return :formation(:in_pale)
  }

  piece.group.arrangement
}

// If `piece` lies in two rows at `place`, returns their sizes.
pub fn two_rows(shield: Shield, place: Place, piece: Piece) -> (Count, Count)? {
  claim if result is some((top, bottom)) { top + bottom == piece.group.count }

  match try arrangement_at(shield, place, piece) {
    :rows([top, bottom]) => (top, bottom)
    :formation(:in_pale) if piece.group.count == 2 => (1, 1)
    else => none
  }
}

// The reverse of `two_rows`. `host` is the figure that the rows lie around, if there is one.
pub fn group_in_rows(host: Figure?, figure: Figure, top: Count, bottom: Count) -> Group? {
  count = try top.checked_add(bottom)
  match figure {
    :emblem(_) => Group.arranged(count, :rows([top, bottom])) catch _ {
      panic("two rows add up to their sum")
    }
    :band(_) => if is_band_pair(host, figure, count) { Group.unarranged(count) } else { none }
  }
}
