import ../helpers { ambiguous_words, parse, read }
import ../standard

test "a figure needs a place of its own" {
  expect parse("Or, a bend and a lion Gules") fails Refusal { problem: :unplaced, .. }
  expect parse("Or, a chief and a chief Gules") fails Refusal { problem: :place_taken, .. }
  expect parse("Or, a fess between a rose Gules") fails Refusal { problem: :between_one, .. }
  expect parse("Or, a fess between a chief Gules") fails Refusal { problem: :edge_band_moved, .. }
  expect parse("Or, a fess within a chief Gules") fails Refusal { problem: :expected_bordure, .. }
}

table Misplaced    | clauses: Str                                         | problem: Problem {
  shared_band      | "on a chief Vert a lion and a rose Or"               | :unplaced
  half_placed      | "a fess between a rose in chief and two hearts Vert" | :unplaced
  flanked_on_band  | "a fess Vert charged with a lion between two roses Or" | :stray_between
  flanked_in_chief | "in chief a lion between two roses Vert"             | :stray_between
  which_is_charged | "a fess between two roses Vert charged with a heart Or" | :stray_charged_with
  placed_twice     | "in chief a rose in base Vert"                       | :already_placed
  placed_on_band   | "on a pale Vert a rose in chief Or"                  | :already_placed
  several_bear     | "on two bars Vert three roses Or"                    | :cannot_bear
  placed_bears     | "in chief on a roundel Vert a rose Or"               | :cannot_bear
  bears_nothing    | "on a bend Vert"                                     | :expected_count
  chief_in_base    | "in base a chief Vert"                               | :edge_band_moved
  crowded          | "in chief a rose and in chief a heart Vert"          | :place_taken
  crowded_above    | "a fess Vert between two plates and a hurt in base, in chief a hurt" | :place_taken
  nothing_in_base  | "a fess between a rose and a heart Vert"             | :between_one
}

test "a placement that would be a guess is refused" {
  case = each(Misplaced.all)
  expect read("Or, {case.clauses}").ends_with(case.problem.message())
}

test "a place can come before its figure or after it" {
  blazon = each(
    "Or, a fess Gules, in chief two roses Vert",
    "Or a fess Gules in chief two roses Vert",
    "Or, a fess Gules, in chief, two roses Vert",
    "Or, a fess Gules and two roses in chief Vert",
    "Or, a fess Gules and two roses Vert, in chief",
  )
  expect read(blazon) == "Or, a fess Gules, in chief two roses Vert"
  expect read("Or, two roses in base a bordure Vert")
    == "Or, in base two roses Vert, a bordure Vert"
}

test "a place just before what a band bears belongs to the surroundings" {
  expect read("Or, on a fess between a rose in chief and a heart Gules in base three plates")
    == "Or, on a fess Gules three roundels Argent, in chief a rose Gules, in base a heart Gules"
}

test "a place after strewn emblems can be the next figure's" {
  place = each("in chief", ", in chief", ", in chief,", "and in chief,")
  expect read("Azure billety Or {place} a rose Gules")
    == "Azure semy of billets Or, in chief a rose Gules"
}

table Opening    | clauses: Str                                     | problem: Problem {
  placed_canton  | "a lion Gules, in sinister chief a canton Azure" | :edge_band_moved
  placed_bearer  | "a lion Gules, in dexter chief on a canton Azure a rose Or" | :edge_band_moved
  placed_load    | "on a pale between two roses Gules, in chief a mullet Or" | :expected_count
  arranged_load  | "on a cross between four roses Gules, in pale three mullets Or" | :expected_count
  arranged_later | "three roses Gules, in pale two mullets in chief Vert" | :expected_count
}

test "the words that open a clause aren't given to the figure before it" {
  case = each(Opening.all)
  expect read("Or, {case.clauses}").ends_with(case.problem.message())
}

// A clause, cut where a place or an arrangement could follow its first figure.
const cut_clauses: List<(Text, Text)> = [
  ("a lion", "Vert"),
  ("four hearts", "Vert"),
  ("as many plates", ""),
  ("four hearts", "in base Vert"),
  ("a chief", "Vert"),
  ("a canton", "Vert"),
  ("a bordure", "Vert"),
  ("on a canton", "Vert a plate"),
  ("on a lozenge", "Vert a plate"),
]

fn accepted(blazon: Str) -> Text? {
  standard.wording(parse(blazon)) catch _ { none }
}

test "words between a comma and a figure describe that figure, or else are refused" {
  earlier = each("a lion", "four roses", "a cross between four roses", "on a cross between 4 roses")
  place = each("", "in chief", "in dexter chief", "in sinister chief", "in base")
  arrangement = each("", "in pale", "in orle")
  for (figure, rest) in cut_clauses {
    // A place means the same on either side of its figure, but an arrangement can only follow it.
    reworded = accepted("Or, {earlier} Gules, {figure} {place} {rest}")
    meant: Text? = if arrangement.is_empty() { reworded } else { none }
    for opening in ["{place} {arrangement}", "{arrangement} {place}"] {
      blazon = "Or, {earlier} Gules, {opening} {figure} {rest}"
      expect (blazon, accepted(blazon)) == (blazon, meant)
    }
  }
}

test "a place or an arrangement after a comma can still end its clause" {
  next = each(", a chief Vert", "and a chief Vert", "within a bordure Vert", "over all a bend Vert")
  detail = each("in base", "in pale", "in pale in base", "in base in pale")
  expect parse("Or, three roses Gules, {detail} {next}")
    == parse("Or, three roses {detail} Gules {next}")
}

const place_words: List<Text> = ["in chief", "in canton", "in sinister chief", "in base"]

test "a place with no comma before it, or one after it, is the earlier figure's" {
  (first, second) = (each(place_words), each(place_words))
  for joint in ["", "and", "and,"] {
    for words in ["{first}", "{first},", ", {first},"] {
      expect accepted("Or, a fess Gules {words} {joint} {second} a rose Azure")
        == accepted("Or, {first} a fess Gules, {second} a rose Azure")
    }
  }
}

test "two places after a comma are refused" {
  expect read("Or, a fess Gules, in chief and in base a rose Azure")
    == `column 19, at "in chief": a figure can't have two places, so name a figure for each, or else `
      + "put a comma after this place if it's the earlier figure's"

  mullets = each("two mullets in chief", "two mullets, in chief,")
  expect read("Or, {mullets} and in base a heart Gules")
    == "Or, in chief two mullets Gules, in base a heart Gules"
}

// What can come before a comma and a place.
const earlier_words: List<Text> = [
  "Or",
  "Or billety Gules",
  "Or, a fess Gules",
  "Or, three lions Gules armed Vert",
  "Or, a fess Gules and",
  "Or, a fess Gules and a heart Vert",
  "Or, a fess Gules between",
  "Or, a fess between two hearts Gules",
  "Or, a fess between two hearts Gules and a crown Vert",
  "Or, on a fess between two hearts Gules",
  "Or, on a chief Gules a plate",
  "Or, in sinister chief a heart Gules",
]

test "a list of places after a comma is never shared out between two figures" {
  before = "{each(earlier_words)}{each(",", ";")} {each(place_words)}"
  for joint in ["", "and", "&", "and,", "and,,"] {
    for place in place_words {
      for rest in ["a rose Azure", ", a rose Azure", "and in base two hurts", "a canton Vert", ""] {
        blazon = "{before} {joint} {place} {rest}"
        expect (blazon, read(blazon).contains("two places")) == (blazon, true)
      }
    }
  }
}

test "over all isn't the second of two places" {
  expect read("Or, a rose Gules, in base {each("", "and", "and,")} over all a bend Vert")
    == "Or, in base a rose Gules, over all a bend Vert"
}

test "a place before a canton isn't guessed" {
  expect read("Or, a lion Gules in sinister chief a canton Azure")
    == `column 18, at "in sinister chief": this is ambiguous before a canton, so put "and" after `
      + `it to place the earlier figure, or else leave it out, since a canton can't be moved`
}

test "a place before an edge band is the earlier figure's, unless it could be a canton's" {
  earlier = each("a lion", "three roses 2 and 1", "a fess between 2 roses", "a fess and a heart")
  place = each("in chief", "in canton", "in sinister chief", "in base")
  for edge in ["canton", "chief", "bordure"] {
    for next in ["a {edge} Vert", "on a {edge} Vert a plate", "upon one {edge} wavy Vert a plate"] {
      meant = parse("Or, {earlier} {place} Gules, {next}")
      for unclear in ["{place}", ", {place},", "; {place},,"] {
        blazon = "Or, {earlier} Gules {unclear} {next}"
        if edge == "canton" {
          expect ambiguous_words(blazon) == place
        } else {
          expect parse(blazon) == meant
        }
      }

      for clear in ["{place},", "{place} and", ", {place} and", ", {place}, and"] {
        expect parse("Or, {earlier} Gules {clear} {next}") == meant
      }
    }
  }
}

test "an ambiguous place implies no other" {
  expect ambiguous_words("Or, a bend between a rose and a heart in base a canton Vert") == "in base"
}

test "the end of an arrangement is never a canton's place" {
  expect read("Or, three roses, two in chief and one in base a canton Vert")
    == "Or, three roses Vert, a canton Vert"
}
