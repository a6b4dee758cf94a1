// The claws and the tongue of a lion or an eagle.
import ./vocabulary { Color, Part }

// A part that has no color here has the beast's own.
pub data Parts { claws: Color? = none, tongue: Color? = none }

pub fn Parts.is_empty(self) -> Bool { @claws is none and @tongue is none }

pub fn Parts.get(self, part: Part) -> Color? {
  match part {
    :claws => @claws
    :tongue => @tongue
  }
}

pub fn Parts.paint(edit self, named: [Part], color: Color) {
  if named.has(:claws) { @claws = color }
  if named.has(:tongue) { @tongue = color }
}
