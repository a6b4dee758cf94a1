import ./reading { read_blazon }

fn filled_in(blazon: Str) -> List<Text> { lines(blazon, read_blazon(blazon).inferences) }

test "a blazon that says everything needs nothing filled in" {
  expect filled_in("Or, A Lion Rampant Vert, in chief two roses in fess Gules").is_empty()
  expect filled_in("Or, two bars Vert").is_empty()
}

test "each inference is listed where its words are" {
  expect filled_in("Az. a lion betw. five roses or, on a chief of the last as many hurts") == [
    "- a lion: a lion rampant",
    "- a lion: Or, the next color given",
    "- five roses: no arrangement is given, and none is assumed",
    "- of the last: Or",
    "- as many hurts: five roundels",
    "- as many hurts: always Azure",
    "- as many hurts: in fess, the usual arrangement here",
  ]
}

test "any kind of space between words is shown as a plain one" {
  space = each("\n", "\u{b}", "\u{85}", "\u{a0}", "\u{2028}")
  expect filled_in("Or, a{space}fess of the{space}field") == ["- of the field: Or"]
}

test "an implied place is listed" {
  expect filled_in("Or, a fess Vert between two roses Gules and a heart in base Sable") == [
    "- two roses: in chief, since the next figure is in base",
    "- two roses: in fess, the usual arrangement here",
  ]
}

test "an implied emblem is listed" {
  expect filled_in("Or, a rose in chief Vert and one in base Gules") == ["- one: a rose"]
}

test "the usual number of pieces is listed" {
  expect filled_in("Gyronny Or and Vert") == ["- Gyronny: of eight pieces, the usual number"]
  expect filled_in("{each("Gyronny of eight", "Checky")} Or and Vert").is_empty()
}

test "a short name for strewn emblems is spelled out" {
  expect filled_in("Gules bezanty") == ["- bezanty: semy of roundels", "- bezanty: always Or"]
  expect filled_in("Gules semy of billets Or").is_empty()
}

test "a color that's worked out is listed" {
  expect filled_in("Per fess Or and Gules, a fess and a chief counterchanged") == [
    "- a fess: counterchanged, the next color given",
    "- a chief: Gules, counterchanged from the field's other half",
  ]
}

test "a reference for a part is listed" {
  expect filled_in("Or, a lion rampant Gules armed of the field") == ["- of the field: Or"]
}
