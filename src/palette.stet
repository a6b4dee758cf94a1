// Remembers a blazon's colors as it's read, so that later words can refer back to them.
import ./vocabulary { Color, Count }

pub type Reference =
  | field
  | ordinal(Count)  // "of the second" is the second different color that was named
  | last

pub type Palette {
  field: Color?,       // none if the field is divided, since it then has two colors
  named: List<Color>,  // each color once, in the order in which they first appeared
  last: Color?,
}

pub fn Palette.new() -> Palette { Palette { field: none, named: [], last: none } }

pub fn Palette.note(edit self, color: Color) {
  if not @named.has(color) { @named.push(color) }
  @last = color
}

pub fn Palette.set_plain_field(edit self, color: Color) { @field = color }

// Returns none if there's no such color.
pub fn Palette.resolve(self, reference: Reference) -> Color? {
  match reference {
    :field => @field
    :ordinal(position) => @named.get(position - 1)
    :last => @last
  }
}
