// A counterchanged figure swaps the two colors that it lies on.
import ./shield { Place, Shield, place_beneath }

// Whether a figure at `place` can be counterchanged.
pub fn lies_on_two_colors(shield: Shield, place: Place) -> Bool {
  beneath = place_beneath(place) else return shield.field is not :plain(_)
  shield.pieces.get(beneath)?.color is some(:patterned(_) | :counterchanged)
}
