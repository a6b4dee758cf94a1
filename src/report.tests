import ./compare { compare }
import ./helpers { parse }

// Returns the report's lines about differences.
fn changes(first: Str, second: Str) -> List<Text> {
  a = parse(first)
  b = parse(second)
  comparison(a, b, compare(a, b)).filter(line => line.starts_with("- "))
}

test "wording and the order of clauses make no difference" {
  expect changes(
    "Az. on a chev. betw. 3 bezants or as many molets of the 1st, a chief and a bord. erm.",
    "Azure, on a chevron Or between three roundels of the last, two and one, three mullets Azure, "
      + "all within a bordure Ermine, a chief of the third",
  ).is_empty()
}

test "the same reference can mean different colors" {
  expect changes(
    "Azure, on a bend Or a rose of the field",
    "Gules, on a bend Or a rose of the field",
  )
    == [
      "- field, colors: Azure (blue) vs. Gules (red)",
      "- on the main figure, color: Azure (blue) vs. Gules (red)",
    ]
}

test "fields differ in their division, line and colors" {
  expect changes("Per pale wavy Or and Vert", "Quarterly Vert and Or") == [
    "- field, division: per pale vs. quarterly",
    "- field, line: wavy vs. plain",
    "- field, colors: Or (gold) and Vert (green) vs. Vert (green) and Or (gold)",
  ]
  expect changes("Or", "Per fess wavy Or and Vert") == [
    "- field, division: undivided vs. per fess",
    "- field, colors: Or (gold) vs. Or (gold) and Vert (green)",
  ]
}

test "pieces differ in each of their aspects" {
  expect changes("Or, a fess indented between 3 roses Vert", "Or, a bend between 5 garbs Vert") == [
    "- main figure, figure: fess (horizontal band) vs. bend (diagonal band)",
    "- main figure, line: indented (zigzag) vs. plain",
    "- around the main figure, figure: rose vs. garb (wheat sheaf)",
    "- around the main figure, count: three vs. five",
    "- around the main figure, arrangement: two and one vs. not given",
  ]
  expect changes("Or, a rose Vert", "Or, three roses Vert")
    == ["- main figure, count: one vs. three"]
}

test "the same emblems in another place differ" {
  expect changes("Or, a chief Vert, in chief two plates", "Or, on a chief Vert two plates") == [
    "- in chief: two roundels Argent vs. nothing",
    "- on the chief: nothing vs. two roundels Argent",
  ]
}

table Change   | blazon: Str | line: Str {
  division     | "Per fess Or and Vert, a bend between 2 roses Gules" | "field, division: per pale vs. per fess"
  field_line   | "Per pale wavy Or and Vert, a bend between 2 roses Gules" | "field, line: plain vs. wavy"
  second_color | "Per pale Or and Azure, a bend between 2 roses Gules" | "field, colors: Or (gold) and Vert (green) vs. Or (gold) and Azure (blue)"
  band_line    | "Per pale Or and Vert, a bend wavy between 2 roses Gules" | "main figure, line: plain vs. wavy"
  figure       | "Per pale Or and Vert, a bend between 2 hearts Gules" | "around the main figure, figure: rose vs. heart"
  count        | "Per pale Or and Vert, a bend between 3 roses in pale Gules" | "around the main figure, count: two vs. three"
  color        | "Per pale Or and Vert, a bend Azure between 2 roses Gules" | "main figure, color: Gules (red) vs. Azure (blue)"
  arrangement  | "Per pale Or and Vert, a bend between 2 roses in fess Gules" | "around the main figure, arrangement: in pale vs. in fess"
}

test "one change is reported as just that" {
  change = each(Change.all)
  expect changes("Per pale Or and Vert, a bend between 2 roses Gules", change.blazon)
    == ["- {change.line}"]
}

test "each place is reported by its own name" {
  full = "Or, on a fess between two roses a heart, in chief a crown, in dexter chief a sword, "
    + "in sinister chief a tower, in base a garb, on a chief a mullet, on a canton a billet, "
    + "on a bordure a lozenge, over all on a bend a martlet Vert"
  expect changes(full, "Or") == [
    "- main figure: a fess Vert vs. nothing",
    "- on the main figure: a heart Vert vs. nothing",
    "- around the main figure: two roses Vert vs. nothing",
    "- in chief: a crown Vert vs. nothing",
    "- in dexter chief: a sword Vert vs. nothing",
    "- in sinister chief: a tower Vert vs. nothing",
    "- in base: a garb Vert vs. nothing",
    "- chief: a chief Vert vs. nothing",
    "- on the chief: a mullet Vert vs. nothing",
    "- canton: a canton Vert vs. nothing",
    "- on the canton: a billet Vert vs. nothing",
    "- bordure: a bordure Vert vs. nothing",
    "- on the bordure: a lozenge Vert vs. nothing",
    "- over all: a bend Vert vs. nothing",
    "- on the figure over all: a martlet Vert vs. nothing",
  ]
}

test "a row that both shields have isn't a difference" {
  expect changes(
    "Or, a fess between three roses Gules",
    "Or, a fess between two roses in chief Gules and a rose in base Vert",
  ) == ["- in base, color: Gules (red) vs. Vert (green)"]
}

test "a figure that both shields have over all isn't a difference" {
  expect changes("Or, over all a bend Vert", "Or, a lion Gules, over all a bend Vert")
    == ["- main figure: nothing vs. a lion rampant Gules"]
}

test "a figure over all is paired up across shields that have a bordure" {
  top = each("a lion Gules", "a bend Gules")
  blazon = "Or, over all {top}, a bordure Sable"
  expect changes(blazon, "Or, a chief Vert, over all {top}, a bordure Sable")
    == ["- chief: nothing vs. a chief Vert"]
  expect changes("Or, a pale Vert, a bordure Sable, over all {top}", blazon)
    == ["- main figure: a pale Vert vs. nothing"]
}

test "a band inside a bordure isn't paired with one across it" {
  expect changes("Or, a bend Gules, a bordure Sable", "Or, a bordure Sable, over all a bend Vert")
    == ["- main figure: a bend Gules vs. nothing", "- over all: nothing vs. a bend Vert"]
}

// A blazon takes at most one clause from each list. Some sets of them are simplified, and others
// aren't.
const clause_choices: List<List<Text>> = [
  ["a fess", "a rose", "three hearts"],
  ["in chief a rose", "in chief two roses", "in chief two roses in pale"],
  ["in base a rose", "in base two roses", "in base a crown"],
  ["a bordure"],
  ["over all a bend", "over all three roses"],
]

test "adding or recoloring one clause makes just that one difference" {
  var clauses = List<Text>()
  for choices in clause_choices {
    if choices.get(each(0..=choices.size)) is some(clause) { clauses.push(clause) }
  }

  red = clauses.map(clause => "{clause} Gules")
  whole = "Or, {red.join(", ")}"
  for at, clause in clauses {
    var edited = copy red
    edited[at] = "{clause} Vert"
    recolored = "Or, {edited.join(", ")}"
    expect_one_change(whole, recolored, "color: Gules (red) vs. Vert (green)")
    expect_one_change(recolored, whole, "color: Vert (green) vs. Gules (red)")

    _ = edited.remove(at)
    shorter = "Or, {edited.join(", ")}"
    expect_one_change(whole, shorter, " Gules vs. nothing")
    expect_one_change(shorter, whole, ": nothing vs. ")
  }
}

// The blazons are compared too, so that a failure prints them.
fn expect_one_change(first: Str, second: Str, words: Str) {
  lines = changes(first, second)
  expect (first, second, lines.size) == (first, second, 1)
  expect lines[0].contains(words)
}

test "a group is compared row by row only with rows of the same emblem" {
  expect changes("Or, three roses Gules", "Or, in chief three roses Vert") == [
    "- in chief, count: two vs. three",
    "- in chief, color: Gules (red) vs. Vert (green)",
    "- in base: a rose Gules vs. nothing",
  ]
  expect changes("Or, three roses Gules", "Or, in chief two hearts Gules")
    == ["- main figure: three roses Gules vs. nothing", "- in chief: nothing vs. two hearts Gules"]
  expect changes("Or, three roses Gules", "Or, four roses Gules") == [
    "- main figure, count: three vs. four",
    "- main figure, arrangement: two and one vs. two and two",
  ]
}

test "what a figure over all bears is compared along with it" {
  expect changes(
    "Or, over all on a bend Vert a plate",
    "Or, a chief, over all on a bend Vert a hurt",
  )
    == [
      "- chief: nothing vs. a chief Vert",
      "- on the figure over all, color: Argent (silver) vs. Azure (blue)",
    ]
}

test "a field's pattern is its division, and pieces differ only if both fields have a number" {
  expect changes("Barry wavy of ten Or and Vert", "Paly Vert and Or") == [
    "- field, division: barry vs. paly",
    "- field, pieces: ten vs. six",
    "- field, line: wavy vs. plain",
    "- field, colors: Or (gold) and Vert (green) vs. Vert (green) and Or (gold)",
  ]
  expect changes("Barry Or and Vert", "Chequy Or and Vert")
    == ["- field, division: barry vs. checky"]
  expect changes("Paly wavy Or and Vert", "Per pale Or and Vert")
    == ["- field, division: paly vs. per pale", "- field, line: wavy vs. plain"]
  expect changes("Or", "Paly wavy Or and Vert") == [
    "- field, division: undivided vs. paly",
    "- field, colors: Or (gold) vs. Or (gold) and Vert (green)",
  ]
}

test "strewn emblems are listed straight after the field" {
  expect changes("Azure billety, a lion Or", "Vert, a lion Argent") == [
    "- field, colors: Azure (blue) vs. Vert (green)",
    "- strewn emblems: semy of billets Or vs. nothing",
    "- main figure, color: Or (gold) vs. Argent (silver)",
  ]
  expect changes("Azure billety, over all a bend Or", "Azure billety, a lion, over all a bend Or")
    == ["- main figure: nothing vs. a lion rampant Or"]
}

test "counterchanged differs as one color" {
  expect changes(
    "Per pale Or and Vert, a fess counterchanged",
    "Per pale Or and Vert, a fess paly Vert and Or",
  ) == ["- main figure, color: counterchanged vs. paly of six Vert and Or"]
}

test "a counterchanged group is compared row by row in the colors that it works out to" {
  group = "Per fess Or and Gules, three roses counterchanged"
  expect changes(group, "Per fess Or and Gules, in chief two roses Gules, in base a rose Vert")
    == ["- in base, color: Or (gold) vs. Vert (green)"]
  expect changes(group, "Per pale Or and Gules, in chief two roses Gules, in base a rose Or")
    == ["- field, division: per fess vs. per pale"]
  expect changes(group, "Per fess Or and Gules, three roses Gules")
    == ["- main figure, color: counterchanged vs. Gules (red)"]
}

test "claws and then the tongue are listed after the color" {
  expect changes("Or, 3 lions Gules armed Azure", "Or, 3 eagles in pale Vert langued Sable") == [
    "- main figure, figure: lion rampant (rearing lion) vs. eagle displayed (spread eagle)",
    "- main figure, color: Gules (red) vs. Vert (green)",
    "- main figure, claws: Azure (blue) vs. Vert (green)",
    "- main figure, tongue: Gules (red) vs. Sable (black)",
    "- main figure, arrangement: two and one vs. in pale",
  ]
}

test "a part isn't listed if its color is the same, or is each beast's own" {
  expect changes("Azure, a lion Or {each("armed", "langued")} Gules", "Azure, a lion Gules")
    == ["- main figure, color: Or (gold) vs. Gules (red)"]
}

test "parts are listed only between two beasts" {
  expect changes("Or, a lion Gules armed Azure", "Or, a rose Gules")
    == ["- main figure, figure: lion rampant (rearing lion) vs. rose"]
  expect changes("Or semy of lions Gules armed Azure", "Or")
    == ["- strewn emblems: semy of lions rampant Gules armed Azure vs. nothing"]
}

test "a part that isn't mentioned is patterned or counterchanged with its beast" {
  color = each("checky Or and Gules", "counterchanged")
  blazon = "Per pale Or and Gules, a lion {color}"
  expect changes(blazon, "{blazon} langued Or") == ["- main figure, tongue: {color} vs. Or (gold)"]
}

test "one row's claws are just one difference" {
  expect changes(
    "Or, three lions Gules armed Azure",
    "Or, two lions in chief Gules armed Azure and one in base Gules",
  ) == ["- in base, claws: Azure (blue) vs. Gules (red)"]
}

const pair_hosts: List<Text> = [
  "a fess",
  "a bar",
  "three bars",
  "a bend wavy",
  "a bendlet",
  "two bends",
  "a bend sinister",
  "two bendlets sinister",
]

// Each has X for the name of the figures around the main one.
const pair_wordings: List<Text> = [
  "between two X Gules",
  "between two X Vert",
  "between two X counterchanged",
  "between a X in chief and a X in base Gules",
  "between a X in chief Gules and a X in base Or",
  "between a X in chief Or and a X in base Gules",
  "between a X in base Gules",
  "between a X in chief and a heart in base Gules",
  "between two hearts Gules",
  "between two hearts in fess Gules",
  "between three hearts Gules",
  "",
]

// The differences between two wordings, with this name for their X.
fn pair_changes(host: Str, first: Str, second: Str, name: Str) -> List<Text> {
  start = "Per fess Or and Gules, {host} Sable"
  changes("{start} {first.replace("X", name)}", "{start} {second.replace("X", name)}")
}

test "two narrow bands around a fess or a bend match and differ just as two emblems do" {
  (host, band) = (each(pair_hosts), each("pallet", "chevronel"))
  gloss = if band == "pallet" { "vertical stripe" } else { "narrow upside-down V" }
  for first in pair_wordings {
    for second in pair_wordings {
      as_emblems = pair_changes(host, first, second, "annulet").map(
        line => line
          .replace("an annulet", "a annulet")
          .replace("annulet", band)
          .replace("ring", gloss)
      )
      expect (first, second, pair_changes(host, first, second, band)) == (first, second, as_emblems)
    }
  }
}

test "the lines of two bands have to agree too" {
  pair = "Or, a fess between two bars wavy Gules"
  expect changes(pair, "Or, a fess, in chief a bar wavy, in base a bar wavy Gules").is_empty()
  expect changes(pair, "Or, a fess, in chief a bar wavy, in base a bar Gules")
    == ["- in base, line: wavy vs. plain"]
  expect changes(pair, "Or, a fess, in chief a bar, in base a bar Gules")
    == ["- around the main figure, line: wavy vs. plain"]
}

test "bands don't differ from other bands in arrangement" {
  pair = "Or, a fess between two bars Gules"
  expect changes(pair, "Or, a fess between three bars Gules")
    == ["- around the main figure, count: two vs. three"]
  expect changes(pair, "Or, a pale between two bars Gules")
    == ["- main figure, figure: fess (horizontal band) vs. pale (vertical band)"]
}
