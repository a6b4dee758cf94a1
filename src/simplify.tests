import ./helpers { parse }
import ./problems { Refusal }
import ./vocabulary { Band }

table Pair    | is_same: Bool | first: Str                                         | second: Str {
  lone_top    | true          | "over all on a bend Vert a plate"                  | "on a bend Vert a plate"
  over_chief  | false         | "a chief Gules, over all a bend Vert"              | "a bend Vert, a chief Gules"
  in_bordure  | true          | "over all a lion Gules, all within a bordure Vert" | "a lion Gules, all within a bordure Vert"
  layers      | false         | "a lion, over all a bend Vert"                     | "a bend, over all a lion Vert"
  around      | true          | "a fess between 3 plates Vert"                     | "a fess Vert, in chief 2 plates, in base a plate"
  six         | true          | "a fess between 6 plates Vert"                     | "a fess Vert, in chief 3 plates, in base 3 plates"
  bend        | true          | "a bend between 2 plates Vert"                     | "a bend Vert, in chief a plate, in base a plate"
  alone       | true          | "three plates"                                     | "two plates in chief and a plate in base"
  counted     | true          | "three plates"                                     | "three plates, two in chief, and one in base"
  inverted    | false         | "three plates"                                     | "a plate in chief and two plates in base"
  two_colors  | false         | "three plates"                                     | "two plates in chief and a hurt in base"
  two_emblems | false         | "three plates"                                     | "two plates in chief and a rose Argent in base"
  column      | false         | "three plates"                                     | "two plates in pale in chief and a plate in base"
}

test "placements match when they give the same picture" {
  pair = each(Pair.all)
  expect (parse("Or, {pair.first}") == parse("Or, {pair.second}")) == pair.is_same
}

test "rows aren't joined if that would overwrite a piece, or overflow" {
  expect parse("Or, a fess between 3 hurts Vert, in chief a plate, in base a plate").pieces.size
    == 4
  expect parse("Or, in chief {Int.max_value()} plates, in base a plate").pieces.size == 2
}

test "numbers in chief and in base have to add up" {
  expect parse("Or, five plates, two in chief and one in base") fails Refusal {
    problem: :wrong_total(3, 5),
    ..,
  }
}

table Top      | words: Str                   | is_band: Bool {
  emblem       | "a lion Gules"               | false
  emblems      | "three roses Gules"          | false
  laden_emblem | "on a lozenge Gules a plate" | false
  band         | "a bend Gules"               | true
  bands        | "two bars Gules"             | true
  laden_band   | "on a fess Gules a plate"    | true
}

const bordures: List<Text> = [
  "a bordure Sable",
  "all within a bordure Sable",
  "on a bordure Sable eight bezants",
]

test "a bordure is under a figure over all only if that's a band that's named after it" {
  (field, top, bordure) = (each("Or", "Or billety Azure"), each(Top.all), each(bordures))
  inside = parse("{field}, {top.words}, {bordure}")
  expect parse("{field}, over all {top.words}, {bordure}") == inside
  expect (parse("{field}, {bordure}, over all {top.words}") != inside) == top.is_band
}

test "any other figure is under one over all, whatever the order of the clauses" {
  (top, bordure) = (each(Top.all), each(bordures))
  for other in ["a pale", "a chief", "a canton", "in base a rose", "in canton a rose"] {
    shield = parse("Or, {other} Vert, over all {top.words}, {bordure}")
    expect shield.pieces.has(:over_all)
    expect shield == parse("Or, {other} Vert, {bordure}, over all {top.words}")
  }
}

test "only two narrow bands are joined, and only around a fess, a bend or a bend sinister" {
  host = each(Band.all.map(band => "a {band.term}") + ["a lion", "two pallets", "two chevrons"])
  is_across = ["fess", "bar", "bend"].any(name => host.starts_with("a {name}"))
  for band in Band.all.filter(band => band is not :chief | :canton | :bordure) {
    is_narrow = band is :bar | :pallet | :bendlet | :bendlet_sinister | :chevronel
    pieces = parse("Or, {host}, in chief a {band.term}, in base a {band.term} Gules").pieces
    expect (band, pieces.size) == (band, if is_across and is_narrow { 2 } else { 3 })
  }
}

test "bands are joined nowhere else" {
  clauses = each(
    "in chief a bar, in base a bar",
    "over all a fess, in chief a bar, in base a bar",
    "a fess between two roses, in chief a bar, in base a bar",
    "a fess, in chief two bars, in base a bar",
    "a fess, in chief two bars, in base two bars",
    "a fess, in chief a bar, in base a chevronel",
  )
  pieces = parse("Or, {clauses} Gules").pieces
  expect pieces.has(:in_chief) and pieces.has(:in_base)
}
