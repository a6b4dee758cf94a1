// Remembers a blazon's colors as it's read, so that later words can refer back to them.
import ./vocabulary { Color, Count }

pub type Reference =
  | field
  | ordinal(Count)  // "of the second" is the second different color that was named
  | last

pub type Palette {
  pub readonly field: Color?,       // none if the field has two colors
  pub readonly named: List<Color>,  // each color once, in the order in which they first appeared
  pub readonly last: Color?,
}

pub fn Palette.new(field: Color?) -> Palette { Palette { field, named: [], last: none } }

pub fn Palette.note(edit self, color: Color) {
  if not @named.has(color) { @named.push(color) }
  @last = color
}

// Returns none if there's no such color.
pub fn Palette.resolve(self, reference: Reference) -> Color? {
  match reference {
    :field => @field
    :ordinal(position) => @named.get(position - 1)
    :last => @last
  }
}
