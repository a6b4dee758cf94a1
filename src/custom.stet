// The arrangements that heralds take for granted when a blazon gives none.
import ./group { Arrangement, Group }
import ./shield { Paint, Piece, Place, Shield, is_as_given, number_shown, place_beneath }
import ./vocabulary { Band, Count, Emblem, Figure, Formation, repeated_form }

// Returns the group that `piece` would form at `place` if its arrangement weren't given.
pub fn usual_group(shield: Shield, place: Place, piece: Piece) -> Group {
  claim never panics
  claim result.count == piece.group.count

  count = piece.group.count
  if count > 1
      and piece.figure is :emblem(emblem)
      and usual_arrangement(shield, place, emblem, count) is some(arrangement) {
    return Group.arranged(count, arrangement) catch _ {
      panic("a usual arrangement fits its count")
    }
  }

  Group.unarranged(count)
}

fn usual_arrangement(shield: Shield, place: Place, emblem: Emblem, count: Count) -> Arrangement? {
  if place is :in_chief | :in_base { return :formation(:in_fess) }
  if place is :around {
    return match shield.pieces.get(:middle)?.figure {
      some(:band(band)) => around_band(band, count)
      else => around_emblem(count)
    }
  }

  if formation_of_host(shield, place) is some(formation) {
    return if count >= formation.fewest { :formation(formation) } else { none }
  }

  is_long = emblem is :lion_passant | :lion_passant_guardant
  if is_long and count <= 3 { :formation(:in_pale) } else { in_open_space(count) }
}

// Emblems on a band follow it. This is none if `place` isn't on a band, or is on a canton.
pub fn formation_of_host(shield: Shield, place: Place) -> Formation? {
  host = try shield.pieces.get(try place_beneath(place))
  if host.figure is :band(band) { along(band) } else { none }
}

table along(band: Band) -> Formation? {
  :fess or :bar or :chief             => :in_fess
  :pale or :pallet                    => :in_pale
  :bend or :bendlet                   => :in_bend
  :bend_sinister or :bendlet_sinister => :in_bend_sinister
  :chevron or :chevronel              => :in_chevron
  :cross                              => :in_cross
  :saltire                            => :in_saltire
  :bordure                            => :in_orle
  :canton                             => none
}

// Whether the band crosses the shield, with the chief on one side and the base on the other.
pub table separates_chief_from_base(band: Band) -> Bool {
  :fess or :bar or :chevron or :chevronel                  => true
  :bend or :bendlet or :bend_sinister or :bendlet_sinister => true
  :pale or :pallet or :cross or :saltire                   => false
  :chief or :canton or :bordure                            => false
}

// "In pale" stands for one above the band and one below it, even if the band is diagonal.
table around_band(band: Band, count: Int) -> Arrangement? {
  :fess or :bar                           | 2 => :formation(:in_pale)
  :fess or :bar or :chevron or :chevronel | 3 => :rows([2, 1])
  :fess or :bar or :cross                 | 4 => :rows([2, 2])
  :fess or :bar                           | 6 => :rows([3, 3])
  :pale or :pallet                        | 2 => :formation(:in_fess)
  :bend or :bendlet                       | 2 => :formation(:in_pale)
  :bend_sinister or :bendlet_sinister     | 2 => :formation(:in_pale)
  :saltire                                | 4 => :formation(:in_cross)
  _                                       | _ => none
}

// Whether these figures around `host` are two narrow bands, one in chief and one in base. They lie
// so wherever two emblems would.
pub fn is_band_pair(host: Figure?, figure: Figure, count: Count) -> Bool {
  (some(:band(middle)), :band(band), 2) = (host, figure, count) else return false
  repeated_form(band) == band and around_band(middle, 2) is some(:formation(:in_pale))
}

table around_emblem(count: Int) -> Arrangement? {
  2    => :formation(:in_fess)
  3    => :rows([2, 1])
  else => none
}

table in_open_space(count: Int) -> Arrangement? {
  2    => :formation(:in_fess)
  3    => :rows([2, 1])
  4    => :rows([2, 2])
  6    => :rows([3, 2, 1])
  10   => :rows([4, 3, 2, 1])
  else => none
}

pub fn fill_in_arrangements(edit shield: Shield) {
  // No piece comes or goes, and nothing that the blazon gave is changed.
  claim shield.field == (old shield).field
  claim every place: Place { shield.pieces.has(place) == (old shield).pieces.has(place) }
  claim every place, given in (old shield).pieces {
    shield.pieces.get(place) is some(piece) and is_as_given(piece, given)
  }

  claim every figure: Figure, color: Paint {
    number_shown(shield.pieces, figure, color) == number_shown((old shield).pieces, figure, color)
  }

  // Each piece that had no arrangement gets the usual one.
  claim every place, given in (old shield).pieces {
    if given.group.arrangement is none {
      shield.pieces.get(place)?.group == usual_group(old shield, place, given)
    }
  }

  for at, place in Place.all {
    invariant every other: Place {
      shield.pieces.get(other)?.figure == (old shield).pieces.get(other)?.figure
    }

    invariant every other, given in (old shield).pieces {
      is_filled = Int(other) < at and given.group.arrangement is none
      group = if is_filled { usual_group(old shield, other, given) } else { given.group }
      shield.pieces.get(other) == Piece { ..given, group }
    }

    if shield.pieces.get(place) is some(piece) and piece.group.arrangement is none {
      shield.pieces[place] = Piece { ..piece, group: usual_group(shield, place, piece) }
    }
  }
}
