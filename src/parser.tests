import ./helpers { ambiguous_words, parse, read }

test "figures take their standard names" {
  expect read("Or a lion Gules") == "Or, a lion rampant Gules"
  expect read("Or, one eagle, Sable") == "Or, an eagle displayed Sable"
  expect read("Azure, 3 fleur de lys gold") == "Azure, three fleurs-de-lis Or"
  expect read("Or, 21 billets Azure") == "Or, 21 billets Azure"
  expect read("Or, a fesse undy Azure") == "Or, a fess wavy Azure"
}

test "plurals don't matter" {
  expect read("Per pale or, and gu. a fess and, in chief, three crosses crosslets sa.")
    == "Per pale Or and Gules, a fess Sable, in chief three crosses crosslet Sable"
  expect read("Or, a borders Vert") == "Or, a bordure Vert"
  expect parse("Or, two borders Vert") fails Refusal { problem: :not_repeatable, .. }
}

test "several bands are narrow ones" {
  expect read("Or, three chevrons Gules") == "Or, three chevronels Gules"
  expect read("Or, two crosses Gules")
    == `column 5, at "two crosses": there can be only one such band`
}

test "a count is at least one, and fits in a number" {
  digits = each("0", "9223372036854775808")
  expect parse("Or, {digits} roses Gules") fails Refusal { problem: :bad_number, .. }
  expect parse("Or, -3 roses Gules") fails Refusal { problem: :unknown_word, .. }
  expect parse("Or, roses Gules") fails Refusal { problem: :expected_count, .. }
  expect parse("Or, three Gules") fails Refusal { problem: :expected_figure, .. }
}

test "as many repeats the last number above one" {
  expect read("Or, three roses Vert, on a chief Gules as many plates")
    == "Or, three roses Vert, on a chief Gules three roundels Argent"
  expect parse("Or, on a chief Gules as many plates") fails Refusal {
    problem: :no_earlier_count,
    ..,
  }
}

test "an armory's commas are accepted" {
  expect read("Per pale Or, and Gules") == "Per pale Or and Gules"
  expect read("Or, a fess and, in chief, two roses Gules")
    == "Or, a fess Gules, in chief two roses Gules"
}

test "a figure can bear another" {
  blazon =
    each("Azure, on a bend Or three roses Gules", "Azure a bend Or charged with 3 roses Gules")
  expect read(blazon) == "Azure, on a bend Or three roses Gules"
  expect read("Or, on a fess between three roses Gules, two lions and on a chief Azure a crown Or")
    == "Or, on a fess between three roses Gules two lions rampant Azure, on a chief Azure a crown Or"
  expect read("Or, a lion Vert, over all on a bend Gules three roses Or")
    == "Or, a lion rampant Vert, over all on a bend Gules three roses Or"
}

test "surroundings can each name their place" {
  blazon = each(
    "Or, on a fess between two roses in chief and a heart in base Gules a crown Or",
    "Or, on a fess between in base a heart and in chief two roses Gules a crown Or",
  )
  expect read(blazon)
    == "Or, on a fess Gules a crown Or, in chief two roses Gules, in base a heart Gules"
}

test "over all ends a list of surroundings" {
  expect read("Or, a fess between two roses in chief and over all on a bend Vert a plate")
    == "Or, a fess Vert, in chief two roses Vert, over all on a bend Vert a roundel Argent"
}

test "what a figure lies between is never over all" {
  blazon = each(
    "Or, on a fess between two roses Gules, over all a bend Vert",
    "Or, a fess between over all a lion Gules",
    "Or, a fess between, over all, a lion Gules",
  )
  expect read(blazon).ends_with("at \"over all\": {Problem.expected_count.message()}")
  expect read("Or, on a fess between a rose in chief and a heart Gules over all a bend Vert")
    == "column 43, at \"a heart\": {Problem.unplaced.message()}"
}

const bands_across: List<Text> = [
  "a fess",
  "a bar",
  "two bars",
  "a bend",
  "a bendlet",
  "three bends",
  "a bend sinister",
  "a bendlet sinister",
  "two bendlets sinister",
  "a chevron wavy",
  "a chevronel",
  "two chevrons",
]

test "one or two emblems between a band and a figure in base read as though they said in chief" {
  band = each(bands_across)
  emblems = each("a rose", "two roses", "2 leopards Vert", "two plates")
  for base in [
    "and a rose in base Gules",
    ", and three hearts Gules two and one, in base",
    "& in base a bar wavy Gules",
    "; and in base, a heart and a crown in canton Gules",
  ] {
    expect parse("Or, {band} between {emblems} {base}, a chief Vert")
      == parse("Or, {band} between {emblems} in chief {base}, a chief Vert")
    if band.starts_with("a ") {
      expect parse("Or, on {band} between {emblems} {base}, a hurt")
        == parse("Or, on {band} between {emblems} in chief {base}, a hurt")
    }
  }
}

test "a figure in base moves no other surroundings" {
  clauses = each(
    "a fess between three roses and a heart in base",
    "a fess between two roses in pale and a heart in base",
    "a fess between two roses 1 and 1 and a heart in base",
    "a fess between two bars and a heart in base",
    "a pale between two roses and a heart in base",
    "two pallets between two roses and a heart in base",
    "a cross between two roses and a heart in base",
    "a saltire between two roses and a heart in base",
    "a lion between two roses and a heart in base",
    "a fess between two roses, a heart in base",
    "a fess between two roses in base a heart",
    "a fess between two roses and a heart in chief",
    "a fess between two roses and a crown in canton and a heart in base",
    "a fess between two roses and a chief in base a heart",
  )
  expect parse("Or, {clauses} Gules").pieces.has(:around)
}

test "a bordure after a canton's load isn't guessed" {
  expect read("Or, on a canton Azure a lion within a bordure Argent")
    == `column 30, at "within": this is ambiguous after what a canton bears, so write "all within" `
      + "if the bordure is around the whole shield"
  blazon = each(
    "Or, a lion Gules in base, on a canton Azure a rose Or, within a bordure Sable",
    "Or, in base a lion Gules, on a canton Azure a rose Or all within a bordure Sable",
  )
  expect read(blazon)
    == "Or, in base a lion rampant Gules, on a canton Azure a rose Or, a bordure Sable"
}

test "a bordure is around the whole shield, unless it could be a canton's" {
  host = each("fess", "lozenge", "chief", "canton")
  load = each("a lion", "a lion, Gules", "three plates 2 and 1", "two bars wavy of the field")
  for clause in ["on a {host} Azure {load}", "a {host} Azure charged with {load}"] {
    meant = parse("Or, {clause}, a bordure Vert")
    unclear = "Or, {clause} within a bordure Vert"
    if host == "canton" {
      expect ambiguous_words(unclear) == "within"
    } else {
      expect parse(unclear) == meant
    }

    for clear in ["all within", ", all within", ", within", "; within", "and within"] {
      expect parse("Or, {clause} {clear} a bordure Vert") == meant
    }
  }
}

test "only a canton's load makes a bordure ambiguous" {
  clauses = each("a canton Azure", "on a canton Azure a plate, in base a rose")
  expect parse("Or, {clauses} within a bordure Vert") == parse("Or, {clauses}, a bordure Vert")
}

test "any field can be strewn, and the main figure can follow" {
  field = each("Azure", "Per pale Azure and Vert", "Checky Azure and Vert")
  expect read(
    "{field}{each("", ",")} semy of billets Or{each("", ",", " and", ", and")} a lion Gules"
  ) == "{field} semy of billets Or, a lion rampant Gules"
}

test "strewn emblems have short names, and get their color as others do" {
  expect read("Azure semy-de-lis Or") == "Azure semy of fleurs-de-lis Or"
  expect read("Azure billety and a lion Or") == "Azure semy of billets Or, a lion rampant Or"
  expect read("Azure crusilly, vairy Or and Gules")
    == "Azure semy of crosses crosslet vairy Or and Gules"
  expect read("Azure bezanty, on a fess of the second a rose of the field")
    == "Azure semy of roundels Or, on a fess Or a rose Azure"
}

table Strewing  | words: Str                             | problem: Problem {
  numbered      | "semy of six billets Or"               | :strewn_detail
  placed        | "billety Or in chief, a lion Gules"    | :strewn_detail
  before_canton | "billety Or in chief a canton Gules"   | :strewn_detail
  in_formation  | "billety in orle Or"                   | :strewn_detail
  in_rows       | "billety Or, three, two and one"       | :strewn_detail
  bands         | "semy of bars Or"                      | :expected_emblem
  two_kinds     | "semy of roses and hearts Or"          | :expected_count
  twice         | "billety and crusilly Or"              | :stray_semy
  on_figure     | "a bordure Gules bezanty"              | :stray_semy
  uncolored     | "billety"                              | :no_color
  recolored     | "bezanty Or"                           | :nothing_waiting
  surrounded    | "billety between two roses Or"         | :expected_count
  charged       | "billety Or charged with a rose Gules" | :expected_count
  counted_back  | "billety Or, as many plates"           | :no_earlier_count
  repeated      | "billety and one in base Or"           | :expected_figure
}

test "a faulty strewing is refused" {
  case = each(Strewing.all)
  expect read("Azure {case.words}").ends_with(case.problem.message())
}

test "a column counts characters, not bytes" {
  expect read("Or\u{a0}blue")
    == "column 4, at \"blue\": this word isn't in the vocabulary, which `blazon words` lists"
}

test "a refusal shows the whole of an unknown phrase" {
  expect read("Per pall Or and Gules").starts_with(`column 1, at "Per pall": `)
  expect read("Or, a rose in sinister base Vert").starts_with(`column 12, at "in sinister base": `)
}
