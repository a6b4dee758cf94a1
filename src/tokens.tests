import ./glossary

fn meanings(blazon: Str) -> List<Meaning> { tokenize(blazon).map(token => token.meaning) }

test "no phrase has two meanings" { expect phrases.size == list_phrases().size }

test "the longest phrase wins" {
  expect meanings("per bend sinister") == [:division(:per_bend_sinister), :end]
  expect meanings("per bend Sable") == [:division(:per_bend), :color(:black), :end]
}

test "case, spaces, periods and hyphens don't matter" {
  blazon = each("Per pale Or", "PER  PALE\nOR.", " per-pale (or)", "per\u{a0}pale gold")
  expect meanings(blazon) == [:division(:per_pale), :color(:gold), :end]
}

test "punctuation needs no spaces" {
  expect meanings("Or&Vert;") == [:color(:gold), :conjunction, :color(:green), :comma, :end]
}

test "an unknown word is refused whole" {
  expect tokenize("Or écu") fails Refusal {
    span: Span { start: 3, end: 7 },
    problem: :unknown_word,
  }
}

test "abbreviations work alone and inside phrases" {
  expect meanings("Az. per chev. lion pass. guard. of the 2nd") == [
    :color(:blue),
    :division(:per_chevron),
    :figure(:emblem(:lion_passant_guardant)),
    :reference(:ordinal(2)),
    :end,
  ]
}

test "each abbreviation stands for a known word, and hides none" {
  known = phrases.keys().flat_map(phrase => phrase.split(' ').map(word => "{word}"))
  for short, long in vocabulary.abbreviations { expect known.has(long) and not known.has(short) }
  expect vocabulary.ordinals.size == Color.all.size
}

test "numbers have their values" {
  words =
    "one two three four five six seven eight nine ten eleven twelve thirteen fourteen fifteen "
      + "sixteen seventeen eighteen nineteen twenty twenty-one twenty-two twenty-three twenty-four "
      + "twenty-five twenty-six twenty-seven twenty-eight twenty-nine 30"
  expect meanings(words) == List.filled_by(30, at => Meaning.number(at + 1)) + [Meaning.end]
}

test "abbreviations mean what they stand for" {
  expect meanings("qly qtly chev chevs bord engr ind emb betw in dex chief in sin chief")
    == meanings(
      "quarterly quarterly chevron chevrons bordure engrailed indented embattled between "
        + "in dexter chief in sinister chief"
    )
  expect meanings("lion ramp lion pass lion pass gard eagle displ")
    == meanings("lion lion passant leopard eagle")
}

test "every word is in exactly one token" (picks: List<u16>) {
  known = phrases.keys()
  blazon = picks.map(pick => known[Int(pick) % known.size]).join(" ")
  tokens = tokenize(blazon)
  typed = tokens[..tokens.size - 1].map(token => "{blazon[token.span.start..token.span.end]}")
  expect typed.join(" ") == blazon
  for at, phrase in typed { expect tokens[at].meaning == phrases[phrase] }
}

test "a phrase that goes wrong is refused up to the word that's at fault" {
  for phrase in phrases.keys() {
    words = phrase.split(' ').list()
    for size in 1..words.size {
      start = "{words[..size].join(" ")} wyvern"
      _ = tokenize("{start} Or") catch refusal {
        expect (start, refusal.span.end) == (start, start.size)
        continue
      }

      panic("{start} should have been refused")
    }
  }
}

test "a word that's only known inside a phrase isn't called unknown" {
  word = each("guardant", "per")
  expect tokenize(word) fails Refusal { problem: :unknown_phrase, .. }
}

// Returns none for a word that's already plural, or that isn't a noun.
fn plural_of(word: Str) -> Text? {
  others = "de lis lys sinister displayed rampant passant guardant gardant"
  if others.words().has(word) { return none }
  if word.ends_with("ss") { return "{word}es" }
  if word.ends_with("s") or word.ends_with("x") { none } else { "{word}s" }
}

test "any noun in any name of a figure can be plural" {
  for phrase, meaning in phrases {
    if meaning.named_figure() is none { continue }

    words = phrase.split(' ').map(word => "{word}")
    for at, word in words {
      var changed = copy words
      changed[at] = plural_of(word) else continue
      plural = changed.join(" ")
      expect (plural, phrases.get(plural)) == (plural, some(meaning))
    }
  }
}

// Returns the term and the synonyms in a row of the word list, without the figures in its examples.
fn phrases_in_row(row: Str) -> List<Text> {
  (term, some(meaning)) = row.trim().cut_text("  ") else return []
  synonyms = meaning.cut_text("(also: ").1 else ""
  entries = "{term}, {synonyms.trim_suffix(")")}".lower_ascii().replace("-", " ")
  entries.replace(" a bordure", "").split(',').map(entry => {
    entry.words().filter(word => word != "x" and word != "y").join(" ")
  })
}

test "the word list has every phrase, apart from numbers, commas and plurals" {
  listed = glossary.text().lines().flat_map(row => phrases_in_row(row))
  plurals = Band.all.map(band => "{band.plural}")
    + Emblem.all.map(emblem => emblem.plural.replace("-", " "))
    + Roundel.all.map(roundel => "{roundel.plural}")
  wanted = phrases.keys().filter(phrase => phrases[phrase] is not :number(_) | :comma)
    + vocabulary.abbreviations.keys()
  expect wanted.filter(phrase => not listed.has(phrase) and not plurals.has(phrase)) == []
}
