import ./parser { parse }
import ./problems { Refusal }
import ./standard

// Returns the standard wording, or else the message that refuses the blazon.
fn read(blazon: Str) -> Text {
  standard.wording(parse(blazon)) catch refusal { refusal.message(blazon) }
}

test "counterchanged goes to all that are waiting, and to no others" {
  field = each("Per pale Or and Gules", "Checky Or and Gules")
  words = each("counterchanged", ", all counterchanged")
  expect read("{field} billety, a fess between three plates and a chief {words}")
    == "{field} semy of billets counterchanged, a fess counterchanged between three roundels Argent, "
      + "a chief counterchanged"
  expect parse("{field}, a fess Vert {words}") fails Refusal { problem: :nothing_waiting, .. }
}

test "references pass over counterchanged" {
  expect read(
    "Per pale Or and Gules, a fess counterchanged, a chief of the last, a canton Vert, a bordure of the 3rd"
  ) == "Per pale Or and Gules, a fess counterchanged, a chief Gules, a canton Vert, a bordure Vert"
}

test "counterchanged isn't a color of a field or a pattern" {
  blazon = each("Per pale Or and", "Checky Or and", "Per pale Or and Gules, a fess checky Vert and")
  expect parse("{blazon} counterchanged") fails Refusal { problem: :expected_color, .. }
}

test "a counterchanged figure is refused on a plain field" {
  clauses = each(
    "a fess",
    "billety",
    "billety Or, a chief",
    "a fess checky Or and Gules, over all a bend",
    "a fess checky Or and Gules between two roses",
    "on a fess a rose",
  )
  expect read("Azure, {clauses} counterchanged").contains("two colors")
}

test "a borne figure is counterchanged only on one that has two colors" {
  host =
    each("on a fess", "on a chief", "on a canton", "on a bordure", "a rose Or, over all on a bend")
  for blazon in [
    "Azure, {host} checky Or and Gules a heart counterchanged",
    "Per pale Or and Gules, {host} counterchanged a heart counterchanged",
  ] {
    expect read(blazon) == blazon
  }

  expect read("Per pale Or and Gules, {host} Azure two roses counterchanged")
    .ends_with(`at "two roses": this has to lie on two colors to be counterchanged`)
}
