// What a blazon means, with nothing left of how it was worded.
import ./vocabulary { Color, Division, Line }

pub data Partition { division: Division, line: Line?, second_color: Color }

// The shield's background.
pub data Field { color: Color, partition: Partition? = none }

pub data Shield { field: Field }
