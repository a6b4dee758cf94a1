import ./parser { parse }

fn english(blazon: Str) -> Text { describe(parse(blazon)) }

test "the spec's example" {
  expect english("Azure, on a bend Or three mullets of the field")
    == "A blue shield with a gold diagonal band bearing three blue stars."
}

test "fields" {
  expect english("Ermine") == "An ermine-fur shield."
  expect english("Per pale wavy Or and Gules, a garb Vert")
    == "A shield divided down the middle by a wavy line, gold on the left and red on the right, "
      + "with a green wheat sheaf."
}

test "arrangements are described, unless they follow a band" {
  expect english("Azure, three fleurs-de-lis Or")
    == "A blue shield with three gold lilies in rows of two and one."
  expect english("Or, on a pale indented Vert between two garbs Gules two crosslets in fess Or")
    == "A gold shield with a zigzag green vertical band bearing two gold crossed crosses side by "
      + "side, between two red wheat sheaves side by side."
}

test "each other place has a sentence" {
  expect english("Or, in base a heart, on a canton Gules a plate, over all two bars Sable")
    == "A gold shield. At the bottom is a red heart. It has a red top-left square bearing a silver "
      + "disc. Over everything are two black horizontal stripes."
}

test "no two figures sound alike" {
  names = Band.all.map(band => band_name(band)) + Emblem.all.map(emblem => emblem_name(emblem))
  expect Set.of(names).size == names.size
}
