import ./helpers { parse }
import ./standard { arrangement_wording }
import ./vocabulary { repeated_form }

fn gold(count: Count, figure: Figure) -> Piece {
  Piece { group: Group.unarranged(count), figure, line: none, color: :plain(:gold) }
}

test "every usual arrangement fits its count" {
  hosts = Band.all.map(band => Figure.band(band)) + [Figure.emblem(:rose)]
  for host in hosts {
    pieces = Map.of(Place.all, place => (place, gold(1, host)))
    shield = Shield { field: :plain(:red), pieces }
    for place in Place.all {
      for count in 1..=12 {
        expect usual_group(shield, place, gold(count, :emblem(:rose))).count == count
        expect usual_group(shield, place, gold(count, :emblem(:lion_passant))).count == count
      }
    }
  }
}

// The arrangement that the emblems at `place` are found to have.
fn assumed(clause: Str, place: Place) -> Text {
  arrangement = parse("Or, {clause} Vert").pieces[place].group.arrangement else return "none"
  arrangement_wording(arrangement)
}

test assumed {
  "two roses", :middle                                   => "in fess"
  "three roses", :middle                                 => "two and one"
  "four roses", :middle                                  => "two and two"
  "five roses", :middle                                  => "none"
  "six roses", :middle                                   => "three, two and one"
  "ten roses", :middle                                   => "four, three, two and one"
  "three bars", :middle                                  => "none"
  "two lions", :middle                                   => "in fess"
  "two lions passant", :middle                           => "in pale"
  "three leopards", :middle                              => "in pale"
  "four leopards", :middle                               => "two and two"
  "in chief five roses", :in_chief                       => "in fess"
  "in base three leopards", :in_base                     => "in fess"
  "in canton three roses", :in_dexter_chief              => "two and one"
  "on a fess three roses", :on_middle                    => "in fess"
  "on a pale three roses", :on_middle                    => "in pale"
  "on a bend three leopards", :on_middle                 => "in bend"
  "on a bend sinister three roses", :on_middle           => "in bend sinister"
  "on a chevron three roses", :on_middle                 => "in chevron"
  "on a cross five roses", :on_middle                    => "in cross"
  "on a cross three roses", :on_middle                   => "none"
  "on a saltire five roses", :on_middle                  => "in saltire"
  "on a lozenge three roses", :on_middle                 => "two and one"
  "on a chief three roses", :on_chief                    => "in fess"
  "on a canton three roses", :on_canton                  => "two and one"
  "on a bordure three roses", :on_bordure                => "in orle"
  "on a bordure two roses", :on_bordure                  => "none"
  "a fess, over all on a pale three roses", :on_over_all => "in pale"
  "a fess between two roses", :around                    => "in pale"
  "a fess between three roses", :around                  => "two and one"
  "a fess between four roses", :around                   => "two and two"
  "a fess between six roses", :around                    => "three and three"
  "a chevron between three roses", :around               => "two and one"
  "a pale between two roses", :around                    => "in fess"
  "a pale between three roses", :around                  => "none"
  "a bend between two roses", :around                    => "in pale"
  "a bend sinister between two roses", :around           => "in pale"
  "a cross between four roses", :around                  => "two and two"
  "a saltire between four roses", :around                => "in cross"
  "a lion between two roses", :around                    => "in fess"
  "a lion between three roses", :around                  => "two and one"
  "a lion between four roses", :around                   => "none"
}

test "a narrow band has the customs of the wide one" {
  wide = each(Band.fess, :pale, :bend, :bend_sinister, :chevron)
  narrow = repeated_form(wide) else panic("these bands can be repeated")
  for count in 2..=6 {
    expect assumed("on a {narrow.term} {count} roses", :on_middle)
      == assumed("on a {wide.term} {count} roses", :on_middle)
    expect assumed("a {narrow.term} between {count} roses", :around)
      == assumed("a {wide.term} between {count} roses", :around)
  }
}
