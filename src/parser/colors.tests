import ../helpers { parse, read }

test "a field is plain or divided" {
  expect read("ermine.") == "Ermine"
  expect read("Party per fesse undy, gold & silver") == "Per fess wavy Or and Argent"
  expect read("Per cross Or and Gules") == "Quarterly Or and Gules"
}

test "a faulty field is refused" {
  expect read("")
    == "at the end: a blazon begins with a color or a division, such as Azure or Per pale"
  expect read("Per pale") == "at the end: expected a color"
  expect read("Per pale Or Vert")
    == `column 13, at "Vert": expected "and", and then the field's second color`
  expect read("Per pale Or and gold")
    == `column 17, at "gold": a divided field needs two different colors`
}

test "a color goes to all that are waiting, and to no others" {
  expect read("Azure, a chevron between three roses and a chief Or")
    == "Azure, a chevron between three roses Or, a chief Or"
  expect read("Azure, a chevron Argent between three roses within a bordure Or")
    == "Azure, a chevron Argent between three roses Or, a bordure Or"
}

test "every figure needs a color, and every color a figure" {
  expect read("Azure, a bend Or, a chief") == `column 19, at "a chief": this is never given a color`
  expect read("Azure, a bend Or Gules")
    == `column 18, at "Gules": nothing is waiting for this color`
}

test "references are resolved" {
  expect read("Azure, on a bend Or three mullets of the field")
    == "Azure, on a bend Or three mullets Azure"
  expect read("Per pale Or and Vert, a fess of the first and a chief of the second")
    == "Per pale Or and Vert, a fess Or, a chief Vert"
  expect read("Or, on a fess Vert a rose of the field, a bordure of the last")
    == "Or, on a fess Vert a rose Or, a bordure Or"
}

test "an ordinal counts each color once" {
  expect read("Or, on a fess Vert a rose Or, on a chief Sable a crown Or, a bordure of the third")
    == "Or, on a fess Vert a rose Or, on a chief Sable a crown Or, a bordure Sable"
}

test "a reference colors all that are waiting" {
  expect read("Az., a chief Or, in base a rose and a bord. of the same")
    == "Azure, in base a rose Or, a chief Or, a bordure Or"
}

test "a reference to no one color is refused" {
  expect parse("Or, a fess of the second Vert") fails Refusal { problem: :too_few_colors, .. }
  expect parse("Per pale Or and Vert, a fess of the field") fails Refusal {
    problem: :divided_field,
    ..,
  }

  expect parse("Per pale Or and of the first") fails Refusal { problem: :same_colors, .. }
}

test "a named roundel has its own color, and gives it to nothing else" {
  expect read("Gules, a fess between three bezants Argent")
    == "Gules, a fess Argent between three roundels Or"
  expect read("Gules, a plate, a chief of the second") == "Gules, a roundel Argent, a chief Argent"
  expect parse("Gules, a fess between three bezants") fails Refusal { problem: :no_color, .. }
}
