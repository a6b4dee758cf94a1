import ./helpers { ambiguous_words, parse, read }

test "a field is plain or divided" {
  expect read("ermine.") == "Ermine"
  expect read("Party per fesse undy, gold & silver") == "Per fess wavy Or and Argent"
  expect read("Per cross Or and Gules") == "Quarterly Or and Gules"
}

test "a faulty field is refused" {
  expect read("")
    == "at the end: a blazon begins with a color or a division, such as Azure or Per pale"
  expect read("Per pale") == "at the end: expected a color"
  expect read("Per pale Or Vert")
    == `column 13, at "Vert": expected "and", and then the field's second color`
  expect read("Per pale Or and gold")
    == `column 17, at "gold": a divided field needs two different colors`
}

test "a column counts characters, not bytes" {
  expect read("Or\u{a0}blue")
    == "column 4, at \"blue\": this word isn't in the vocabulary, which `blazon words` lists"
}

test "figures take their standard names" {
  expect read("Or a lion Gules") == "Or, a lion rampant Gules"
  expect read("Or, one eagle, Sable") == "Or, an eagle displayed Sable"
  expect read("Azure, 3 fleur de lys gold") == "Azure, three fleurs-de-lis Or"
  expect read("Or, 21 billets Azure") == "Or, 21 billets Azure"
  expect read("Or, a fesse undy Azure") == "Or, a fess wavy Azure"
}

test "several bands are narrow ones" {
  expect read("Or, three chevrons Gules") == "Or, three chevronels Gules"
  expect read("Or, two crosses Gules")
    == `column 5, at "two crosses": there can be only one such band`
}

test "a color goes to all that are waiting, and to no others" {
  expect read("Azure, a chevron between three roses and a chief Or")
    == "Azure, a chevron between three roses Or, a chief Or"
  expect read("Azure, a chevron Argent between three roses within a bordure Or")
    == "Azure, a chevron Argent between three roses Or, a bordure Or"
}

test "every figure needs a color, and every color a figure" {
  expect read("Azure, a bend Or, a chief") == `column 19, at "a chief": this is never given a color`
  expect read("Azure, a bend Or Gules")
    == `column 18, at "Gules": nothing is waiting for this color`
}

test "a count is at least one, and fits in a number" {
  digits = each("0", "9223372036854775808")
  expect parse("Or, {digits} roses Gules") fails Refusal { problem: :bad_number, .. }
  expect parse("Or, -3 roses Gules") fails Refusal { problem: :unknown_word, .. }
  expect parse("Or, roses Gules") fails Refusal { problem: :expected_count, .. }
  expect parse("Or, three Gules") fails Refusal { problem: :expected_figure, .. }
}

test "a figure can bear another" {
  blazon =
    each("Azure, on a bend Or three roses Gules", "Azure a bend Or charged with 3 roses Gules")
  expect read(blazon) == "Azure, on a bend Or three roses Gules"
  expect read("Or, on a fess between three roses Gules, two lions and on a chief Azure a crown Or")
    == "Or, on a fess between three roses Gules two lions rampant Azure, on a chief Azure a crown Or"
  expect read("Or, a lion Vert, over all on a bend Gules three roses Or")
    == "Or, a lion rampant Vert, over all on a bend Gules three roses Or"
}

test "surroundings can each name their place" {
  blazon = each(
    "Or, on a fess between two roses in chief and a heart in base Gules a crown Or",
    "Or, on a fess between in base a heart and in chief two roses Gules a crown Or",
  )
  expect read(blazon)
    == "Or, on a fess Gules a crown Or, in chief two roses Gules, in base a heart Gules"
}

test "references are resolved" {
  expect read("Azure, on a bend Or three mullets of the field")
    == "Azure, on a bend Or three mullets Azure"
  expect read("Per pale Or and Vert, a fess of the first and a chief of the second")
    == "Per pale Or and Vert, a fess Or, a chief Vert"
  expect read("Or, on a fess Vert a rose of the field, a bordure of the last")
    == "Or, on a fess Vert a rose Or, a bordure Or"
}

test "an ordinal counts each color once" {
  expect read("Or, on a fess Vert a rose Or, on a chief Sable a crown Or, a bordure of the third")
    == "Or, on a fess Vert a rose Or, on a chief Sable a crown Or, a bordure Sable"
}

test "a reference colors all that are waiting" {
  expect read("Az., a chief Or, in base a rose and a bord. of the same")
    == "Azure, in base a rose Or, a chief Or, a bordure Or"
}

test "a reference to no one color is refused" {
  expect parse("Or, a fess of the second Vert") fails Refusal { problem: :too_few_colors, .. }
  expect parse("Per pale Or and Vert, a fess of the field") fails Refusal {
    problem: :divided_field,
    ..,
  }

  expect parse("Per pale Or and of the first") fails Refusal { problem: :same_colors, .. }
}

test "a named roundel has its own color, and gives it to nothing else" {
  expect read("Gules, a fess between three bezants Argent")
    == "Gules, a fess Argent between three roundels Or"
  expect read("Gules, a plate, a chief of the second") == "Gules, a roundel Argent, a chief Argent"
  expect parse("Gules, a fess between three bezants") fails Refusal { problem: :no_color, .. }
}

test "as many repeats the last number above one" {
  expect read("Or, three roses Vert, on a chief Gules as many plates")
    == "Or, three roses Vert, on a chief Gules three roundels Argent"
  expect parse("Or, on a chief Gules as many plates") fails Refusal {
    problem: :no_earlier_count,
    ..,
  }
}

test "rows can be written in several ways" {
  blazon = each(
    "Or, six roses two, two and two Vert",
    "Or, six roses Vert, 2, 2, and 2.",
    "Or, 6 roses (2-2-2) Vert",
    "Or, 6 roses Vert 2.2.2",
  )
  expect read(blazon) == "Or, six roses two, two and two Vert"
  expect read("Or, on a fess between five roses Vert, three and two, two hearts Or")
    == "Or, on a fess between five roses three and two Vert two hearts Or"
}

test "rows have to add up" {
  expect read("Or, five roses Vert, three and one")
    == `column 22, at "three and one": these rows add up to 4, but there are 5 emblems`
  expect parse("Or, three roses 2 and 2 Vert") fails Refusal { problem: :wrong_total(4, 3), .. }

  // In 64 bits, this sum would wrap around to 2.
  expect read("Or, two roses Vert, 9223372036854775807, 9223372036854775807 and 4")
    .ends_with("these rows add up to 18446744073709551618, but there are 2 emblems")
}

test "an arrangement has to suit its figure" {
  expect parse("Or, a sword in pale Vert") fails Refusal { problem: :not_arrangeable, .. }
  expect parse("Or, two bars in pale Vert") fails Refusal { problem: :not_arrangeable, .. }
  expect parse("Or, 3 roses in cross Vert") fails Refusal { problem: :too_few(:in_cross), .. }
  expect parse("Or, 3 roses in pale 2, 1 Vert") fails Refusal { problem: :already_arranged, .. }
}

table Synonym | short: Str                        | long: Str {
  three       | "three roses Vert"                | "three roses two and one Vert"
  six         | "six roses Vert"                  | "six roses 3, 2 and 1 Vert"
  long_beasts | "three leopards Vert"             | "three leopards in pale Vert"
  on_band     | "on a bend Vert three plates"     | "on a bend Vert three plates in bend"
  on_canton   | "on a canton Vert three plates"   | "on a canton Vert three plates 2 and 1"
  in_chief    | "in chief three roses Vert"       | "three roses in fess in chief Vert"
  around      | "a cross between four roses Vert" | "a cross between four roses 2 and 2 Vert"
  column      | "three roses in pale Vert"        | "three roses 1, 1 and 1 Vert"
  saltire     | "five roses in saltire Vert"      | "five roses 2, 1 and 2 Vert"
  square      | "four roses in saltire Vert"      | "four roses Vert"
  cross       | "five roses in cross Vert"        | "five roses 1, 3 and 1 Vert"
}

test "an implied arrangement is the same as a stated one" {
  case = each(Synonym.all)
  expect parse("Or, {case.short}") == parse("Or, {case.long}")
}

test "only an unusual arrangement is spelled out" {
  expect read("Or, three roses 2 and 1 Vert") == "Or, three roses Vert"
  expect read("Or, three roses 1 and 2 Vert") == "Or, three roses one and two Vert"
  expect read("Or, three leopards 2 and 1 Vert")
    == "Or, three lions passant guardant two and one Vert"
}

test "an arrangement with no custom isn't guessed" {
  expect parse("Or, five roses Vert").pieces[:middle].group.arrangement is none
}

test "twenty-one is one number" {
  expect read("Or, twenty-three roses Vert, twenty-one and two") == "Or, 23 roses 21 and two Vert"
  expect read("Or, 23 roses Vert, twenty, one and two") == "Or, 23 roses twenty, one and two Vert"
}

test "over all ends a list of surroundings" {
  expect read("Or, a fess between two roses in chief and over all on a bend Vert a plate")
    == "Or, a fess Vert, in chief two roses Vert, over all on a bend Vert a roundel Argent"
}

test "what a figure lies between is never over all" {
  blazon = each(
    "Or, on a fess between two roses Gules, over all a bend Vert",
    "Or, a fess between over all a lion Gules",
    "Or, a fess between, over all, a lion Gules",
  )
  expect read(blazon).ends_with("at \"over all\": {Problem.expected_count.message()}")
  expect read("Or, on a fess between a rose in chief and a heart Gules over all a bend Vert")
    == "column 43, at \"a heart\": {Problem.unplaced.message()}"
}

test "a refusal shows the whole of an unknown phrase" {
  expect read("Per pall Or and Gules").starts_with(`column 1, at "Per pall": `)
  expect read("Or, a rose in sinister base Vert").starts_with(`column 12, at "in sinister base": `)
}

const bands_across: List<Text> = [
  "a fess",
  "a bar",
  "two bars",
  "a bend",
  "a bendlet",
  "three bends",
  "a bend sinister",
  "a bendlet sinister",
  "two bendlets sinister",
  "a chevron wavy",
  "a chevronel",
  "two chevrons",
]

test "one or two emblems between a band and a figure in base read as though they said in chief" {
  band = each(bands_across)
  emblems = each("a rose", "two roses", "2 leopards Vert", "two plates")
  for base in [
    "and a rose in base Gules",
    ", and three hearts Gules two and one, in base",
    "& in base a bar wavy Gules",
    "; and in base, a heart and a crown in canton Gules",
  ] {
    expect parse("Or, {band} between {emblems} {base}, a chief Vert")
      == parse("Or, {band} between {emblems} in chief {base}, a chief Vert")
    if band.starts_with("a ") {
      expect parse("Or, on {band} between {emblems} {base}, a hurt")
        == parse("Or, on {band} between {emblems} in chief {base}, a hurt")
    }
  }
}

test "a figure in base moves no other surroundings" {
  clauses = each(
    "a fess between three roses and a heart in base",
    "a fess between two roses in pale and a heart in base",
    "a fess between two roses 1 and 1 and a heart in base",
    "a fess between two bars and a heart in base",
    "a pale between two roses and a heart in base",
    "two pallets between two roses and a heart in base",
    "a cross between two roses and a heart in base",
    "a saltire between two roses and a heart in base",
    "a lion between two roses and a heart in base",
    "a fess between two roses, a heart in base",
    "a fess between two roses in base a heart",
    "a fess between two roses and a heart in chief",
    "a fess between two roses and a crown in canton and a heart in base",
    "a fess between two roses and a chief in base a heart",
  )
  expect parse("Or, {clauses} Gules").pieces.has(:around)
}

test "a bordure after a canton's load isn't guessed" {
  expect read("Or, on a canton Azure a lion within a bordure Argent")
    == `column 30, at "within": this is ambiguous after what a canton bears, so write "all within" `
      + "if the bordure is around the whole shield"
  blazon = each(
    "Or, a lion Gules in base, on a canton Azure a rose Or, within a bordure Sable",
    "Or, in base a lion Gules, on a canton Azure a rose Or all within a bordure Sable",
  )
  expect read(blazon)
    == "Or, in base a lion rampant Gules, on a canton Azure a rose Or, a bordure Sable"
}

test "a bordure is around the whole shield, unless it could be a canton's" {
  host = each("fess", "lozenge", "chief", "canton")
  load = each("a lion", "a lion, Gules", "three plates 2 and 1", "two bars wavy of the field")
  for clause in ["on a {host} Azure {load}", "a {host} Azure charged with {load}"] {
    meant = parse("Or, {clause}, a bordure Vert")
    unclear = "Or, {clause} within a bordure Vert"
    if host == "canton" {
      expect ambiguous_words(unclear) == "within"
    } else {
      expect parse(unclear) == meant
    }

    for clear in ["all within", ", all within", ", within", "; within", "and within"] {
      expect parse("Or, {clause} {clear} a bordure Vert") == meant
    }
  }
}

test "only a canton's load makes a bordure ambiguous" {
  clauses = each("a canton Azure", "on a canton Azure a plate, in base a rose")
  expect parse("Or, {clauses} within a bordure Vert") == parse("Or, {clauses}, a bordure Vert")
}

test "an armory's commas are accepted" {
  expect read("Per pale Or, and Gules") == "Per pale Or and Gules"
  expect read("Or, a fess and, in chief, two roses Gules")
    == "Or, a fess Gules, in chief two roses Gules"
}

test "plurals don't matter" {
  expect read("Per pale or, and gu. a fess and, in chief, three crosses crosslets sa.")
    == "Per pale Or and Gules, a fess Sable, in chief three crosses crosslet Sable"
  expect read("Or, a borders Vert") == "Or, a bordure Vert"
  expect parse("Or, two borders Vert") fails Refusal { problem: :not_repeatable, .. }
}

test "any field can be strewn, and the main figure can follow" {
  field = each("Azure", "Per pale Azure and Vert", "Checky Azure and Vert")
  expect read(
    "{field}{each("", ",")} semy of billets Or{each("", ",", " and", ", and")} a lion Gules"
  ) == "{field} semy of billets Or, a lion rampant Gules"
}

test "strewn emblems have short names, and get their color as others do" {
  expect read("Azure semy-de-lis Or") == "Azure semy of fleurs-de-lis Or"
  expect read("Azure billety and a lion Or") == "Azure semy of billets Or, a lion rampant Or"
  expect read("Azure crusilly, vairy Or and Gules")
    == "Azure semy of crosses crosslet vairy Or and Gules"
  expect read("Azure bezanty, on a fess of the second a rose of the field")
    == "Azure semy of roundels Or, on a fess Or a rose Azure"
}

table Strewing  | words: Str                             | problem: Problem {
  numbered      | "semy of six billets Or"               | :strewn_detail
  placed        | "billety Or in chief, a lion Gules"    | :strewn_detail
  before_canton | "billety Or in chief a canton Gules"   | :strewn_detail
  in_formation  | "billety in orle Or"                   | :strewn_detail
  in_rows       | "billety Or, three, two and one"       | :strewn_detail
  bands         | "semy of bars Or"                      | :expected_emblem
  two_kinds     | "semy of roses and hearts Or"          | :expected_count
  twice         | "billety and crusilly Or"              | :stray_semy
  on_figure     | "a bordure Gules bezanty"              | :stray_semy
  uncolored     | "billety"                              | :no_color
  recolored     | "bezanty Or"                           | :nothing_waiting
  surrounded    | "billety between two roses Or"         | :expected_count
  charged       | "billety Or charged with a rose Gules" | :expected_count
  counted_back  | "billety Or, as many plates"           | :no_earlier_count
  repeated      | "billety and one in base Or"           | :expected_figure
}

test "a faulty strewing is refused" {
  case = each(Strewing.all)
  expect read("Azure {case.words}").ends_with(case.problem.message())
}
