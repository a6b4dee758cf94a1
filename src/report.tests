import ./compare
import ./parser { parse }

// Returns the report's lines about differences.
fn changes(first: Str, second: Str) -> List<Text> {
  a = parse(first)
  b = parse(second)
  comparison(a, b, compare.differences(a, b)).filter(line => line.starts_with("- "))
}

test "wording and the order of clauses make no difference" {
  expect changes(
    "Az. on a chev. betw. 3 bezants or as many molets of the 1st, a chief and a bord. erm.",
    "Azure, on a chevron Or between three roundels of the last, two and one, three mullets Azure, "
      + "all within a bordure Ermine, a chief of the third",
  ).is_empty()
}

test "the same reference can mean different colors" {
  expect changes(
    "Azure, on a bend Or a rose of the field",
    "Gules, on a bend Or a rose of the field",
  )
    == [
      "- field, colors: Azure (blue) vs. Gules (red)",
      "- on the main figure, color: Azure (blue) vs. Gules (red)",
    ]
}

test "fields differ in their division, line and colors" {
  expect changes("Per pale wavy Or and Vert", "Quarterly Vert and Or") == [
    "- field, division: per pale vs. quarterly",
    "- field, line: wavy vs. plain",
    "- field, colors: Or (gold) and Vert (green) vs. Vert (green) and Or (gold)",
  ]
  expect changes("Or", "Per fess wavy Or and Vert") == [
    "- field, division: undivided vs. per fess",
    "- field, colors: Or (gold) vs. Or (gold) and Vert (green)",
  ]
}

test "pieces differ in each of their aspects" {
  expect changes("Or, a fess indented between 3 roses Vert", "Or, a bend between 5 garbs Vert") == [
    "- main figure, figure: fess (horizontal band) vs. bend (diagonal band)",
    "- main figure, line: indented (zigzag) vs. plain",
    "- around the main figure, figure: rose vs. garb (wheat sheaf)",
    "- around the main figure, count: three vs. five",
    "- around the main figure, arrangement: two and one vs. not given",
  ]
  expect changes("Or, a rose Vert", "Or, three roses Vert")
    == ["- main figure, count: one vs. three"]
}

test "the same emblems in another place differ" {
  expect changes("Or, a chief Vert, in chief two plates", "Or, on a chief Vert two plates") == [
    "- in chief: two roundels Argent vs. nothing",
    "- on the chief: nothing vs. two roundels Argent",
  ]
}
