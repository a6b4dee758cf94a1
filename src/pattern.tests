import ./helpers { parse, read }
import ./problems { Refusal }

test read {
  "barry or and az."                      => "Barry of six Or and Azure"
  "Paly undy, Or, and Azure"              => "Paly wavy of six Or and Azure"
  "Bendy of 4 wavy Or & Azure"            => "Bendy wavy of four Or and Azure"
  "Barry wavy of twenty-two, Or and Vair" => "Barry wavy of 22 Or and Vair"
  "Chevronny Or and Azure"                => "Chevronny of six Or and Azure"
  "Gyronny Or and Azure"                  => "Gyronny of eight Or and Azure"
  "Chequy Or and Azure"                   => "Checky Or and Azure"
  "Lozengy Or and Azure"                  => "Lozengy Or and Azure"
  "Vairy Or and Azure"                    => "Vairy Or and Azure"
  "Gobony Or and Azure"                   => "Compony Or and Azure"
}

test "the number of pieces is even, and not too small" {
  (name, fewest) = each(("Barry", 4), ("Paly", 4), ("Bendy", 4), ("Chevronny", 4), ("Gyronny", 6))
  for count in 0..=13 {
    blazon = "{name} of {count} Or and Azure"
    if count >= fewest and count % 2 == 0 {
      expect read(blazon) == "{name} of {vocabulary.number_word(count)} Or and Azure"
    } else {
      expect read(blazon).ends_with("needs an even number of pieces, and at least {fewest}")
    }
  }
}

table Faulty    | words: Str                           | problem: Problem {
  one_color     | "barry Or"                           | :expected_pattern_and
  no_second     | "barry Or and a rose Vert"           | :expected_color
  color_twice   | "barry Or and gold"                  | :same_pattern_colors
  referred_back | "checky Or and of the last"          | :same_pattern_colors
  odd_in_words  | "paly of twenty-one Or and Vert"     | :bad_piece_count(:paly)
  too_large     | "paly of 9223372036854775808 Or"     | :bad_number
  numbered      | "checky of six Or and Vert"          | :takes_no_number(:checky)
  lined         | "chevronny wavy Or and Vert"         | :takes_no_line(:chevronny)
  two_lines     | "barry wavy of six wavy Or and Vert" | :expected_color
  two_numbers   | "barry of six wavy of 6 Or and Vert" | :expected_color
  no_of         | "barry six Or and Vert"              | :expected_color
}

test "a faulty pattern is refused" {
  case = each(Faulty.all)
  expect read("{each("", "Azure, a fess")} {case.words}").ends_with(case.problem.message())
}

test "both colors of a patterned field count for references, but it has no one color" {
  expect read("Checky Or and Azure, a fess of the last, a chief of the first")
    == "Checky Or and Azure, a fess Azure, a chief Or"
  expect parse("Checky Or and Azure, a fess of the field") fails Refusal {
    problem: :divided_field,
    ..,
  }
}

test "only a stated number of pieces counts for as many" {
  expect read("Barry of six Or and Azure, as many plates")
    == "Barry of six Or and Azure, six roundels Argent"
  expect parse("Barry Or and Azure, as many plates") fails Refusal {
    problem: :no_earlier_count,
    ..,
  }
}

test "a pattern goes to all that are waiting, and to no others" {
  expect read("Azure, a fess between three roses, in base a plate and a chief paly Or and Gules")
    == "Azure, a fess between three roses paly of six Or and Gules, in base a roundel Argent, "
      + "a chief paly of six Or and Gules"
  expect read("Azure, a fess Or vairy Or and Gules")
    == `column 18, at "vairy Or and Gules": nothing is waiting for this color`
}

test "a band and its pattern each have their own line" {
  expect read("Azure, a fess indented barry of 4 undy Or and Gules")
    == "Azure, a fess indented barry wavy of four Or and Gules"
}

test "a figure's pattern can refer back, and be referred to" {
  expect read("Azure, a fess checky Or and of the field, a chief of the last, a canton of the 2nd")
    == "Azure, a fess checky Or and Azure, a chief Azure, a canton Or"
  (number, count) = each(("", "three"), ("of four", "four"))
  expect read("Azure, three roses paly {number} Or and Gules, on a chief Or as many hurts")
    .ends_with("{count} roundels Azure")
}

test "an ordinal can share the words of the reference before it" {
  colors = each("of the second and first", ", of the 2nd, & 1st", "of the last and first")
  expect read("Azure, a chief Or, a bordure gobony {colors}")
    == "Azure, a chief Or, a bordure compony Or and Azure"
}

test "no other ordinal stands alone" {
  colors = each("Gules and first", "of the second, first", "first and second")
  expect parse("Azure, a chief Or, a bordure gobony {colors}") fails Refusal {
    problem: :unknown_phrase,
    ..,
  }
}

test "references reach both colors of the field, and those after it" {
  expect read(
    "Gyronny of eight Or and Sable, on a bordure Gules as many plates, "
      + "a chief and a canton lozengy of the first and third"
  )
    == "Gyronny of eight Or and Sable, a chief lozengy Or and Gules, a canton lozengy Or and Gules, "
      + "on a bordure Gules eight roundels Argent"
}
