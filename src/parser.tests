import ./standard

// Returns the standard wording, or else the message that refuses the blazon.
fn read(blazon: Str) -> Text {
  standard.wording(parse(blazon)) catch refusal { refusal.message(blazon) }
}

test "a field is plain or divided" {
  expect read("ermine.") == "Ermine"
  expect read("Party per fesse undy, gold & silver") == "Per fess wavy Or and Argent"
  expect read("Per cross Or and Gules") == "Quarterly Or and Gules"
}

test "a faulty field is refused" {
  expect read("")
    == "at the end: a blazon begins with a color or a division, such as Azure or Per pale"
  expect read("Per pale") == "at the end: expected a color"
  expect read("Per pale Or Vert")
    == `column 13, at "Vert": expected "and", and then the field's second color`
  expect read("Per pale Or and gold")
    == `column 17, at "gold": a divided field needs two different colors`
}

test "a column counts characters, not bytes" {
  expect read("Or\u{a0}blue") == `column 4, at "blue": this word isn't in the vocabulary`
}

test "figures take their standard names" {
  expect read("Or a lion Gules") == "Or, a lion rampant Gules"
  expect read("Or, one eagle, Sable") == "Or, an eagle displayed Sable"
  expect read("Azure, 3 fleur de lys gold") == "Azure, three fleurs-de-lis Or"
  expect read("Or, 21 billets Azure") == "Or, 21 billets Azure"
  expect read("Or, a fesse undy Azure") == "Or, a fess wavy Azure"
}

test "several bands are narrow ones" {
  expect read("Or, three chevrons Gules") == "Or, three chevronels Gules"
  expect read("Or, two crosses Gules")
    == `column 5, at "two crosses": there can be only one such band`
}

test "a color goes to all that are waiting, and to no others" {
  expect read("Azure, a chevron between three roses and a chief Or")
    == "Azure, a chevron between three roses Or, a chief Or"
  expect read("Azure, a chevron Argent between three roses within a bordure Or")
    == "Azure, a chevron Argent between three roses Or, a bordure Or"
}

test "every figure needs a color, and every color a figure" {
  expect read("Azure, a bend Or, a chief") == `column 19, at "a chief": this is never given a color`
  expect read("Azure, a bend Or Gules")
    == `column 18, at "Gules": nothing is waiting for this color`
}

test "a count is at least one, and fits in a number" {
  digits = each("0", "9223372036854775808")
  expect parse("Or, {digits} roses Gules") fails Refusal { problem: :bad_number, .. }
  expect parse("Or, -3 roses Gules") fails Refusal { problem: :unknown_word, .. }
  expect parse("Or, roses Gules") fails Refusal { problem: :expected_count, .. }
  expect parse("Or, three Gules") fails Refusal { problem: :expected_figure, .. }
}

test "a figure needs a place of its own" {
  expect parse("Or, a bend and a lion Gules") fails Refusal { problem: :unplaced, .. }
  expect parse("Or, a chief and a chief Gules") fails Refusal { problem: :place_taken, .. }
  expect parse("Or, a fess between a rose Gules") fails Refusal { problem: :between_one, .. }
  expect parse("Or, a fess between a chief Gules") fails Refusal { problem: :edge_band_moved, .. }
  expect parse("Or, a fess within a chief Gules") fails Refusal { problem: :expected_bordure, .. }
}
