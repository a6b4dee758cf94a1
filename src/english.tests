import ./helpers { parse }

fn english(blazon: Str) -> Text { describe(parse(blazon)) }

test "the spec's example" {
  expect english("Azure, on a bend Or three mullets of the field")
    == "A blue shield with a gold diagonal band bearing three blue stars."
}

test "fields" {
  expect english("Ermine") == "An ermine-fur shield."
  expect english("Per pale wavy Or and Gules, a garb Vert")
    == "A shield divided down the middle by a wavy line, gold on the left and red on the right, "
      + "with a green wheat sheaf."
}

test "arrangements are described, unless they follow a band" {
  expect english("Azure, three fleurs-de-lis Or")
    == "A blue shield with three gold lilies in rows of two and one."
  expect english("Or, on a pale indented Vert between two garbs Gules two crosslets in fess Or")
    == "A gold shield with a zigzag green vertical band bearing two gold crossed crosses side by "
      + "side, between two red wheat sheaves side by side."
}

test "each other place has a sentence" {
  expect english("Or, in base a heart, on a canton Gules a plate, over all two bars Sable")
    == "A gold shield. At the bottom is a red heart. It has a red top-left square bearing a silver "
      + "disc. Over everything are two black horizontal stripes."
}

test "no two figures sound alike" {
  names = Band.all.map(band => band_name(band)) + Emblem.all.map(emblem => emblem_name(emblem))
  expect Set.of(names).size == names.size
}

test "dexter is the viewer's left, and sinister the right" {
  (side, bend, seen) = each(("dexter", "bend", "left"), ("sinister", "bend sinister", "right"))
  for corner in ["chief", "canton"] {
    expect english("Or, in {side} {corner} a rose Vert").ends_with("top {seen} is a green rose.")
  }

  expect english("Or, two roses in {bend} Vert").ends_with("line from the top {seen}.")
  expect english("Per {bend} Or and Vert").ends_with("top {seen}, gold above and green below.")
}

test "a divided field's first color is at the top" {
  (division, words) = each(
    ("Per fess", "across the middle, gold above and green below"),
    ("Per chevron", "in an upside-down V, gold above and green below"),
    ("Per saltire", "in an X, gold at the top and bottom and green at the sides"),
    (
      "Quarterly",
      "into quarters, gold at the top left and bottom right and green in the other two",
    ),
  )
  expect english("{division} Or and Vert") == "A shield divided {words}."
}

test "a pattern is described with its number of pieces" {
  expect english("Barry wavy Argent and Azure, a rose Or")
    == "A shield patterned in six wavy horizontal stripes, alternately silver and blue, with a gold rose."
}

test "a figure's pattern follows its name" {
  expect english("Azure, three roses paly of four Or and Gules")
    == "A blue shield with three roses (patterned in four vertical stripes, alternately gold and "
      + "red) in rows of two and one."
}

test "strewn emblems are described with the field" {
  expect english("Azure semy-de-lis Or, a bend Gules")
    == "A blue shield scattered with gold lilies, with a red diagonal band."
}

test "counterchanging is described" {
  expect english("Per pale Or and Gules, a rose counterchanged")
    .ends_with(", with a rose (in the two colors beneath, swapped).")
}

test "claws and tongues are described, unless they have the beast's own color" {
  expect english("Gules, three leopards Or armed and langued Azure")
    == "A red shield with three gold full-faced walking lions (with blue claws and blue tongues) "
      + "one above another."
  expect english("Azure, a lion Or armed Or langued Gules")
    == "A blue shield with a gold rearing lion (with a red tongue)."
  expect english("Per pale Or and Gules, a lion counterchanged armed Vert")
    .ends_with("a rearing lion (in the two colors beneath, swapped; with green claws).")
}

test "an eagle's claws include its beak" {
  expect english("Argent, an eagle Sable langued Gules and armed Or")
    == "A silver shield with a black spread eagle (with a gold beak, gold claws and a red tongue)."
  expect english("Or semy of eagles Sable armed Gules")
    == "A gold shield scattered with black spread eagles (with red beaks and red claws)."
}
