import ../helpers { parse, read }

test "rows can be written in several ways" {
  blazon = each(
    "Or, six roses two, two and two Vert",
    "Or, six roses Vert, 2, 2, and 2.",
    "Or, 6 roses (2-2-2) Vert",
    "Or, 6 roses Vert 2.2.2",
  )
  expect read(blazon) == "Or, six roses two, two and two Vert"
  expect read("Or, on a fess between five roses Vert, three and two, two hearts Or")
    == "Or, on a fess between five roses three and two Vert two hearts Or"
}

test "rows have to add up" {
  expect read("Or, five roses Vert, three and one")
    == `column 22, at "three and one": these rows add up to 4, but there are 5 emblems`
  expect parse("Or, three roses 2 and 2 Vert") fails Refusal { problem: :wrong_total(4, 3), .. }

  // In 64 bits, this sum would wrap around to 2.
  expect read("Or, two roses Vert, 9223372036854775807, 9223372036854775807 and 4")
    .ends_with("these rows add up to 18446744073709551618, but there are 2 emblems")
}

test "twenty-one is one number" {
  expect read("Or, twenty-three roses Vert, twenty-one and two") == "Or, 23 roses 21 and two Vert"
  expect read("Or, 23 roses Vert, twenty, one and two") == "Or, 23 roses twenty, one and two Vert"
}

test "an arrangement has to suit its figure" {
  expect parse("Or, a sword in pale Vert") fails Refusal { problem: :not_arrangeable, .. }
  expect parse("Or, two bars in pale Vert") fails Refusal { problem: :not_arrangeable, .. }
  expect parse("Or, 3 roses in cross Vert") fails Refusal { problem: :too_few(:in_cross), .. }
  expect parse("Or, 3 roses in pale 2, 1 Vert") fails Refusal { problem: :already_arranged, .. }
}

table Synonym | short: Str                        | long: Str {
  three       | "three roses Vert"                | "three roses two and one Vert"
  six         | "six roses Vert"                  | "six roses 3, 2 and 1 Vert"
  long_beasts | "three leopards Vert"             | "three leopards in pale Vert"
  on_band     | "on a bend Vert three plates"     | "on a bend Vert three plates in bend"
  on_canton   | "on a canton Vert three plates"   | "on a canton Vert three plates 2 and 1"
  in_chief    | "in chief three roses Vert"       | "three roses in fess in chief Vert"
  around      | "a cross between four roses Vert" | "a cross between four roses 2 and 2 Vert"
  column      | "three roses in pale Vert"        | "three roses 1, 1 and 1 Vert"
  saltire     | "five roses in saltire Vert"      | "five roses 2, 1 and 2 Vert"
  square      | "four roses in saltire Vert"      | "four roses Vert"
  cross       | "five roses in cross Vert"        | "five roses 1, 3 and 1 Vert"
}

test "an implied arrangement is the same as a stated one" {
  case = each(Synonym.all)
  expect parse("Or, {case.short}") == parse("Or, {case.long}")
}

test "only an unusual arrangement is spelled out" {
  expect read("Or, three roses 2 and 1 Vert") == "Or, three roses Vert"
  expect read("Or, three roses 1 and 2 Vert") == "Or, three roses one and two Vert"
  expect read("Or, three leopards 2 and 1 Vert")
    == "Or, three lions passant guardant two and one Vert"
}

test "an arrangement with no custom isn't guessed" {
  expect parse("Or, five roses Vert").pieces[:middle].group.arrangement is none
}
