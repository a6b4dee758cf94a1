// Writes a shield as a blazon, in the one standard wording that it has.
import ./shield { Field, Shield }
import ./vocabulary { Line }

pub fn wording(shield: Shield) -> Text { field_wording(shield.field) }

fn field_wording(field: Field) -> Text {
  partition = field.partition else return field.color.term
  division = with_line(partition.division.term, partition.line)
  "{division} {field.color.term} and {partition.second_color.term}"
}

fn with_line(term: Str, line: Line?) -> Text {
  if line is some(shaped) { "{term} {shaped.term}" } else { term }
}
