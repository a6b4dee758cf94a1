import ../helpers { ambiguous_words, parse, read }

test "a bare number repeats the emblem before it" {
  expect read("Azure, a fess Argent between two bezants in chief and one in base")
    == "Azure, a fess Argent between three roundels Or"
  expect read("Or, two roses in chief and one in base Gules") == "Or, three roses Gules"
}

test "a bare number reads as though the name were repeated" {
  name = each("roses", "lions pass.", "plates")
  (opening, load) =
    each(("", ""), ("a fess and", ""), ("a fess between", ""), ("on a fess between", "a hurt"))
  for first in [
    "two {name} in chief",
    "in chief three {name} two and one",
    "three {name} 2 and 1 in canton,",
    "a {name} in canton and two in sinister chief",
  ] {
    for (number, place) in [("one", "in base"), ("4", "in base, 3 and 1")] {
      for ending in [", a chief Vert", "and on a chief of the last two hearts Vert"] {
        expect parse("Or, {opening} {first} and {number} {place} {load} {ending}")
          == parse("Or, {opening} {first} and {number} {name} {place} {load} {ending}")
      }
    }
  }
}

test "a bare number has a color of its own" {
  expect read("Or, two roses in chief Gules and one in base Vert")
    == "Or, in chief two roses Gules, in base a rose Vert"
  expect read("Or, two roses in chief Gules and one in base")
    == `column 34, at "one": this is never given a color`
}

table Bare         | clauses: Str                                     | problem: Problem {
  no_earlier_place | "two roses and one in base"                      | :expected_figure
  only_around      | "a fess between two roses and one in base"       | :expected_figure
  after_load       | "on a chief two roses and one in base"           | :expected_figure
  after_bands      | "two bars in chief and one in base"              | :expected_figure
  no_and           | "two roses in chief, one in base"                | :expected_figure
  no_place         | "two roses in chief and one"                     | :expected_figure
  same_place       | "two roses in chief and one in chief"            | :place_taken
  arrangement      | "two roses, two in chief and one in base"        | :wrong_total(3, 2)
  second_row       | "in chief two roses two and one in base a heart" | :wrong_total(3, 2)
}

test "no other number repeats a name" {
  case = each(Bare.all)
  expect read("Or, {case.clauses} Gules").ends_with(case.problem.message())
}

test "the last row of an arrangement isn't a bare number" {
  expect read("Or, three roses, two in chief and one in base Gules") == "Or, three roses Gules"
  expect read("Or, in chief three roses two and one in base a heart Gules")
    == "Or, in chief three roses two and one Gules, in base a heart Gules"
}

test "what follows a bare number isn't guessed" {
  expect read("Or, two lions in chief and one in base Gules armed Azure")
    == `column 46, at "armed": this is ambiguous after two rows that share a color, so give each `
      + `row its own, or write "three lions, two in chief and one in base"`
  expect read(
    "Or, a fess between two roses in chief and one in base Gules, on a chief Azure as many bezants"
  )
    == `column 79, at "as many": this is ambiguous after a number with no name, so give the `
      + `number, or write "three lions, two in chief and one in base"`
}

// What can follow two rows of lions, and the word in it that might mean one row or both.
table Sequel     | words: Str                                 | unclear: Str? {
  plain          | "Gules"                                    | none
  armed          | "Gules armed Azure"                        | "armed"
  langued        | "of the first, langued and armed Azure"    | "langued"
  patterned      | "barry of six Or and Vert armed Azure"     | "armed"
  counterchanged | "counterchanged langued Azure"             | "langued"
  other_beast    | "Gules, on a chief Vert an eagle Or armed Azure" | none
  waiting_beast  | "and in canton an eagle Gules armed Azure" | none
  as_many        | "Gules, on a chief Azure as many bezants"  | "as many"
  past_one       | "Gules, in canton one rose, on a chief Azure as many hurts" | "as many"
  past_usual     | "barry Or and Vert, on a chief Azure as many hurts" | "as many"
  past_count     | "Gules, in canton four roses, on a chief Azure as many hurts" | none
  past_pieces    | "barry of eight Or and Vert, on a chief Azure as many hurts" | none
}

test "two rows with a bare number read as their whole group does, or else are ambiguous" {
  sequel = each(Sequel.all)
  for opening in ["", "a fess Sable between", "two bars Sable between"] {
    for (top, bottom) in [(1, 1), (1, 2), (2, 1), (3, 3)] {
      start = "Per pale Or and Vert, {opening}"
      rows = "{start} {top} lions in chief and {bottom} in base {sequel.words}"
      whole = "{start} {top + bottom} lions, {top} in chief and {bottom} in base {sequel.words}"
      expect (rows, ambiguous_words(rows) else "") == (rows, sequel.unclear else "")
      if sequel.unclear is none { expect parse(rows) == parse(whole) }
    }
  }
}

test "a bare number's beasts can be armed if the row before them has another word's color" {
  earlier = each("two lions in chief", "a lion in canton and two in chief")
  color = each("Gules", "Vert")
  expect parse("Or, {earlier} {color} and one in base Vert armed Or")
    == parse("Or, {earlier} {color} and a lion in base Vert armed Or")
  expect ambiguous_words(
    "Or, {earlier} {color} and one in sinister chief and one in base vt armed or"
  ) == "armed"
}

test "as many is ambiguous after any bare number, until the next count above one" {
  rows = each(
    "two roses in chief Gules and one in base Vert",
    "two roses in chief and four in base, three and one, Vert",
    "a rose in canton and two in chief and three in base Vert",
  )
  expect ambiguous_words("Or, {rows}, on a chief Azure as many bezants") == "as many"
  expect parse("Or, {rows}, on a chief Azure five bezants, on a bordure Sable as many plates")
    == parse("Or, {rows}, on a chief Azure five bezants, on a bordure Sable five plates")
}
