import ./shield { Field }
import ./vocabulary { Figure }

fn gold(count: Count, figure: Figure) -> Piece {
  Piece { group: Group.unarranged(count), figure, line: none, color: :gold }
}

test "every usual arrangement fits its count" {
  hosts = Band.all.map(band => Figure.band(band)) + [Figure.emblem(:rose)]
  for host in hosts {
    pieces = Map.of(Place.all, place => (place, gold(1, host)))
    shield = Shield { field: Field { color: :red }, pieces }
    for place in Place.all {
      for count in 1..=12 {
        expect usual_group(shield, place, gold(count, :emblem(:rose))).count == count
        expect usual_group(shield, place, gold(count, :emblem(:lion_passant))).count == count
      }
    }
  }
}
