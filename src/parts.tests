import ./helpers { parse, read }
import ./problems { Problem }
import ./shield { Shield }
import ./standard
import ./vocabulary { Band, Emblem }

test "the arms of England are read" {
  expect read("Gules, three lions passant guardant in pale Or armed and langued Azure")
    == "Gules, three lions passant guardant Or armed and langued Azure"
}

test "the parts can share a color, in either order" {
  parts = each("armed and langued", "langued & armed", "armed, and langued,", "langued az. armed")
  expect read("Or, a lion Gules{each("", ",")} {parts} Azure")
    == "Or, a lion rampant Gules armed and langued Azure"
}

test "the parts can each have a color, in either order" {
  joint = each("", ",", " and", ", and")
  parts = each("armed Or{joint} langued Gules", "langued Gules{joint} armed Or")
  expect read("Argent, an eagle Sable {parts}")
    == "Argent, an eagle displayed Sable armed Or and langued Gules"
}

test "a part of the beast's own color goes without saying" {
  expect parse("Azure, a lion Or armed Or") == parse("Azure, a lion Or")
  expect read("Azure, a lion Or armed of the same langued Gules")
    == "Azure, a lion rampant Or langued Gules"
  expect parse("Per fess Or and Gules, a lion counterchanged armed Gules langued Or in chief")
    == parse("Per fess Or and Gules, in chief a lion Gules langued Or")
}

test "the parts can come on either side of an arrangement or a place" {
  expect read("Or, a fess Sable, two lions Gules in chief armed Azure")
    == "Or, a fess Sable, in chief two lions rampant Gules armed Azure"

  detail = each("in pale", "one and two", "in base", "one in chief and two in base")
  comma = each("", ",")
  for words in [
    "{detail}{comma} armed Azure langued Vert",
    "armed Azure{comma} {detail}{comma} langued Vert",
    "armed Azure langued Vert{comma} {detail}",
  ] {
    expect parse("Or, three lions Gules{comma} {words} and a chief Sable")
      == parse("Or, three lions {detail} Gules armed Azure and langued Vert, a chief Sable")
  }
}

test "a part's color can be a reference, and counts for later ones" {
  expect read(
    "Or, a lion gu. armed az. langued of the field, a chief of the last, a bord. of the 3rd"
  ) == "Or, a lion rampant Gules armed Azure and langued Or, a chief Or, a bordure Azure"
}

test "any beast can have parts, wherever it lies and whatever its color" {
  blazon = each(
    "Or semy of eagles displayed Sable armed Gules, a fess Vert",
    "Or, on a chief Vert a lion passant Or langued Gules",
    "Or, on a lion rampant Vert armed Gules a heart Or",
    "Or, on a fess between two lions rampant Vert armed Gules a heart Or",
    "Azure, a lion rampant barry of ten Argent and Gules armed Gules",
    "Per pale Or and Gules, a lion rampant counterchanged armed Or",
  )
  expect read(blazon) == blazon
}

test "the parts are only the latest figure's" {
  blazon = each(
    "Or, a lion rampant between two eagles displayed Gules armed Azure",
    "Or, a lion rampant Gules armed Azure between two eagles displayed Gules",
  )
  expect read(blazon) == blazon
  expect read("Or, two lions in chief and a lion in base Gules armed Azure")
    == "Or, in chief two lions rampant Gules, in base a lion rampant Gules armed Azure"
  expect read("Or, two lions in chief Gules armed Azure and one in base Gules")
    == "Or, in chief two lions rampant Gules armed Azure, in base a lion rampant Gules"
}

test "a beast needs its own color before its parts" {
  expect read("Argent, a lion rampant armed and langued Azure between three roses Gules")
    == `column 24, at "armed": the beast needs its own color first, as in "a lion Gules armed Azure"`

  beast = each("semy of eagles", "a fess between two lions", "a chief Vert, a leopard in base,")
  parts = each("armed Azure", "langued of the field", "langued and armed Azure", "armed az. Vert")
  expect read("Or, {beast} {parts}, a bordure Gules").contains("own color")
}

test "only a lion or an eagle has parts" {
  name = each(Band.all.map(band => band.term) + Emblem.all.map(emblem => emblem.term))
  expect read("Or, a {name} Gules {each("armed", "langued")} Azure").contains("lion or an eagle")
    != (name.starts_with("lion") or name.starts_with("eagle"))
}

test "the parts are refused after anything else" {
  before = each(
    "",
    "Or",
    "Per pale Or",
    "Checky Or and",
    "Or semy of",
    "Or billety Gules",
    "Or, a plate,",
    "Or, a lion between three roses Gules",
    "Or, a lion Gules charged with a rose Or",
    "Or, a lion within a bordure Gules",
    "Or, a lion Gules and",
    "Or, a lion Gules between two",
    "Or, a lion Gules langued Vert, a chief Vert and",
  )
  expect read("{before} armed Azure").contains("lion or an eagle")
}

test "a part that's named twice is refused" {
  parts = each(
    "armed and langued Azure, armed Vert",
    "armed Gules armed Gules",
    "langued Azure in chief and langued Vert",
    "armed Azure, langued and armed Vert",
    "armed and armed Azure",
    "armed and langued and armed Azure",
  )
  expect read("Or, a lion Gules {parts}").contains("twice")
}

table Faulty     | words: Str                              | problem: Problem {
  patterned      | "Vert armed checky Or and Gules"        | :two_colored_part
  counterchanged | "Vert armed and langued counterchanged" | :two_colored_part
  uncolored      | "Vert armed"                            | :expected_color
  waiting        | "Vert armed and a chief Azure"          | :expected_color
  unjoined       | "Vert armed langued Azure"              | :expected_color
  two_colors     | "Vert armed Azure Sable"                | :nothing_waiting
  late_color     | "armed Azure Vert"                      | :part_before_color
  no_one_color   | "Vert armed of the field"               | :divided_field
}

test "a part needs just one color" {
  case = each(Faulty.all)
  expect read("Per pale Or and Gules, a lion {case.words}").ends_with(case.problem.message())
}

test "a counterchanged group's parts can have one row's own color" {
  expect read(
    "Per fess Or and Gules, in chief 2 lions Gules armed Or, in base a lion Or langued gu."
  ) == "Per fess Or and Gules, three lions rampant counterchanged armed Or and langued Gules"
}

// The words for a beast's colors. A part that isn't mentioned has none.
data Coloring { body: Text, claws: Text?, tongue: Text? }

fn every_coloring() -> List<Coloring> {
  choices: List<Text?> = [none, "Or", "Gules", "Vert"]
  ["Or", "Gules", "Vert", "counterchanged"].flat_map(body => {
    choices.flat_map(claws => choices.map(tongue => Coloring { body, claws, tongue }))
  })
}

fn Coloring.words(self) -> Text {
  var text = @body
  if @claws is some(color) { text += " armed {color}" }
  if @tongue is some(color) { text += " langued {color}" }
  text
}

// A plain model: the colors that are painted, where counterchanging gives `swapped`.
fn Coloring.picture(self, swapped: Str) -> Text {
  body: Text = if @body == "counterchanged" { swapped } else { @body }
  "{body} {@claws else body} {@tongue else body}"
}

test "two rows of beasts match exactly when each body, claw and tongue is painted alike" {
  colorings = every_coloring()
  var cases = colorings.map(both => ("three lions {both.words()}", both, both))
  for upper in colorings {
    for lower in colorings {
      cases.push(
        ("in chief two lions {upper.words()}, in base a lion {lower.words()}", upper, lower)
      )
    }
  }

  var shields = Map<Text, Shield>(), pictures = Map<Text, Text>()
  for (clauses, upper, lower) in cases {
    shield = parse("Per fess Or and Gules, {clauses}")
    picture = "{upper.picture("Gules")} above {lower.picture("Or")}"
    first_shield = copy shields.get_or_insert(picture, shield)
    first_picture = copy pictures.get_or_insert(standard.wording(shield), picture)
    expect (clauses, shield, picture) == (clauses, first_shield, first_picture)
  }
}
