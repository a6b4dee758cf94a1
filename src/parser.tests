import ./standard

// Returns the standard wording, or else the message that refuses the blazon.
fn read(blazon: Str) -> Text {
  standard.wording(parse(blazon)) catch refusal { refusal.message(blazon) }
}

test "a field is plain or divided" {
  expect read("ermine.") == "Ermine"
  expect read("Party per fesse undy, gold & silver") == "Per fess wavy Or and Argent"
  expect read("Per cross Or and Gules") == "Quarterly Or and Gules"
}

test "a faulty field is refused" {
  expect read("")
    == "at the end: a blazon begins with a color or a division, such as Azure or Per pale"
  expect read("Per pale") == "at the end: expected a color"
  expect read("Per pale Or Vert")
    == `column 13, at "Vert": expected "and", and then the field's second color`
  expect read("Per pale Or and gold")
    == `column 17, at "gold": a divided field needs two different colors`
}

test "a column counts characters, not bytes" {
  expect read("Or\u{a0}blue") == `column 4, at "blue": this word isn't in the vocabulary`
}
