import ./helpers { parse, read }
import ./problems { Refusal }
import ./vocabulary { Division, Motif }

test "counterchanged goes to all that are waiting, and to no others" {
  field = each("Per pale Or and Gules", "Checky Or and Gules")
  words = each("counterchanged", ", all counterchanged")
  expect read("{field} billety, a fess between three plates and a chief {words}")
    == "{field} semy of billets counterchanged, a fess counterchanged between three roundels Argent, "
      + "a chief counterchanged"
  expect parse("{field}, a fess Vert {words}") fails Refusal { problem: :nothing_waiting, .. }
}

test "references pass over counterchanged" {
  expect read(
    "Per pale Or and Gules, a fess counterchanged, a chief of the last, a canton Vert, a bordure of the 3rd"
  ) == "Per pale Or and Gules, a fess counterchanged, a chief Gules, a canton Vert, a bordure Vert"
}

test "counterchanged isn't a color of a field or a pattern" {
  blazon = each("Per pale Or and", "Checky Or and", "Per pale Or and Gules, a fess checky Vert and")
  expect parse("{blazon} counterchanged") fails Refusal { problem: :expected_color, .. }
}

test "a counterchanged figure is refused on a plain field" {
  clauses = each(
    "a fess",
    "billety",
    "billety Or, a chief",
    "a fess checky Or and Gules, over all a bend",
    "a fess checky Or and Gules between two roses",
    "on a fess a rose",
  )
  expect read("Azure, {clauses} counterchanged").contains("two colors")
}

test "a borne figure is counterchanged only on one that has two colors" {
  host =
    each("on a fess", "on a chief", "on a canton", "on a bordure", "a rose Or, over all on a bend")
  for blazon in [
    "Azure, {host} checky Or and Gules a heart counterchanged",
    "Per pale Or and Gules, {host} counterchanged a heart counterchanged",
  ] {
    expect read(blazon) == blazon
  }

  expect read("Per pale Or and Gules, {host} Azure two roses counterchanged")
    .ends_with(`at "two roses": this has to lie on two colors to be counterchanged`)
}

// In each clause, X stands for the color. The first of the two colors is the one that it works out
// to.
const sided_clauses: List<(Text, Text, Text)> = [
  ("a chief X", "Gules", "Or"),
  ("on a canton X a plate", "Gules", "Or"),
  ("in chief three roses two and one X", "Gules", "Or"),
  ("a rose X in canton", "Gules", "Or"),
  ("in sinister chief a rose X", "Gules", "Or"),
  ("a fess Vert between two roses X and a plate in base", "Gules", "Or"),
  ("two bars X, in base", "Or", "Gules"),
  ("two roses in chief Vert and one in base X", "Or", "Gules"),
  ("two roses in chief Or and one in base X", "Or", "Gules"),
]

test "what's worked out matches its color spelled out, and never the other one" {
  field = "{each("Per fess", "Per chevron", "Per fess wavy")} Or and Gules"
  for (clause, meant, swapped) in sided_clauses {
    blazon = "{field}, {clause}"
    shield = parse(blazon.replace("X", "counterchanged"))
    expect shield == parse(blazon.replace("X", meant))
    expect shield != parse(blazon.replace("X", swapped))
  }
}

fn expect_stays(blazon: Str) {
  expect read(blazon.replace("X", "counterchanged")).contains(" counterchanged")
  for color in ["Or", "Gules", "checky Gules and Or"] {
    expect parse(blazon.replace("X", "counterchanged")) != parse(blazon.replace("X", color))
  }
}

test "nothing is worked out on another field" {
  divisions = Division.all.filter(division => division is not :per_fess | :per_chevron)
  for name in divisions.map(division => division.term) + Motif.all.map(motif => motif.name) {
    for (clause, _, _) in sided_clauses { expect_stays("{name} Or and Gules, {clause}") }
  }
}

test "nothing is worked out in another place" {
  clause = each(
    "billety",
    "a rose",
    "a fess Vert between two roses",
    "a bordure",
    "a plate, over all a bend",
    "on a chief vairy Or and Vert a rose",
  )
  expect_stays("{each("Per fess", "Per chevron")} Or and Gules, {clause} X")
}

test "a figure that's worked out has only one color under what it bears" {
  expect parse(
    "Per fess Or and Gules, on a {each("chief", "canton")} a rose counterchanged"
  ) fails Refusal { problem: :one_color_beneath, .. }
}

test "references pass over a color that's worked out" {
  expect read(
    "Per fess Or and Gules, a fess between two roses and a heart in base all counterchanged, "
      + "a bordure of the last"
  )
    == "Per fess Or and Gules, a fess counterchanged, in chief two roses Gules, in base a heart Or, "
      + "a bordure Gules"
}

test "rows of the second and first colors match one group, wherever like rows would" {
  field = "{each("Per fess", "Per chevron")} Or and Gules"
  before =
    each("", "a fess Vert between", "a fess Vert between two plates in pale,", "a chief Vert,")
  for (upper, lower, group) in [
    ("two roses", "a rose", "three roses"),
    ("a rose", "a rose", "two roses in pale"),
    ("a rose", "two roses", "three roses"),
    ("two roses in pale", "a rose", "three roses in pale"),
    ("two roses", "a heart", "three roses"),
    ("a bar", "a bar", "two bars"),
  ] {
    rows = "{field}, {before} in chief {upper} X and in base {lower} Y"
    whole = "{field}, {before} {group}"
    is_match = read(rows.replace("X", "Vert").replace("Y", "Vert")) == read("{whole} Vert")
    for x in ["Or", "Gules", "Vert", "counterchanged"] {
      for y in ["Or", "Gules", "Vert", "counterchanged"] {
        expect (read(rows.replace("X", x).replace("Y", y)) == read("{whole} counterchanged"))
          == (is_match and x is "Gules" | "counterchanged" and y is "Or" | "counterchanged")
      }
    }
  }
}

test "rows in two colors join on no other field" {
  blazon = "{each("Per pale", "Per bend", "Barry of six")} Or and Gules, in chief two roses Gules, in base a rose Or"
  expect read(blazon) == blazon
}
