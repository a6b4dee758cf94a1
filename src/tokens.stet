// Splits a blazon into tokens. A token may take several words, as "per bend sinister" does.
// A word such as "billety" gives two, as though it were "semy of billets".
import unicode
import ./palette { Reference }
import ./problems { Refusal, Span }
import ./shield { Place }
import ./vocabulary {
  Band, Color, Count, Division, Emblem, Figure, Formation, Line, Motif, Part, Roundel,
}

pub type Meaning =
  | color(Color)
  | reference(Reference)
  | counterchanged
  | division(Division)
  | motif(Motif)
  | piece_count(Int)  // "of six"
  | line(Line)
  | figure(Figure)
  | roundel(Roundel)
  | part(Part)
  | number(Count)
  | as_many
  | article
  | semy
  | place(Place)
  | formation(Formation)
  | upon
  | charged_with
  | between
  | within
  | all_within
  | party
  | conjunction
  | comma
  | end

pub fn Meaning.named_figure(self) -> Figure? {
  match self {
    :figure(figure) => figure
    :roundel(_) => :emblem(:roundel)
    else => none
  }
}

pub data Token {
  meaning: Meaning,
  span: Span,
  is_repeated: Bool = false,  // a name that the parser added after a bare number
}

// `text` is in lower case, and is spelled out if it was abbreviated.
data Word { text: Text, span: Span }

const phrases: Map<Text, Meaning> = Map.of_pairs(list_phrases())
const longest_phrase: Int = phrases.keys().map(phrase => phrase.count(" ") + 1).max() else 0

// The emblems that a word such as "billety" names.
const strewn_names: Map<Text, Meaning> = Map.of_pairs(
  vocabulary.strewings.map((short, name) => (phrase_key(short), phrases[phrase_key(name)]))
)

const known_words: Set<Text> =
  Set.of(phrases.keys().flat_map(phrase => phrase.split(' ').map(word => "{word}")))

fn list_phrases() -> List<(Text, Meaning)> {
  var all = List<(Text, Meaning)>()
  for color in Color.all {
    define(edit all, :color(color), [color.term, color.synonyms])
  }

  for line in Line.all { define(edit all, :line(line), [line.term, line.synonyms]) }
  for division in Division.all {
    define(edit all, :division(division), [division.term, division.synonyms])
  }

  for motif in Motif.all {
    define(edit all, :motif(motif), [motif.name, motif.synonyms])
  }

  for band in Band.all {
    define(edit all, :figure(:band(band)), [band.term, band.plural, band.synonyms])
  }

  for emblem in Emblem.all {
    define(edit all, :figure(:emblem(emblem)), [emblem.term, emblem.plural, emblem.synonyms])
  }

  for part in Part.all { define(edit all, :part(part), [part.term]) }
  for formation in Formation.all {
    define(edit all, :formation(formation), [formation.term, formation.synonyms])
  }

  for roundel in Roundel.all {
    define(edit all, :roundel(roundel), [roundel.name, roundel.plural, roundel.synonyms])
  }

  for index, word in vocabulary.ordinals {
    define(edit all, :reference(:ordinal(index + 1)), ["of the {word}"])
  }

  for place in Place.all {
    define(edit all, :place(place), [place.prefix, place.synonyms])
  }

  for index, word in vocabulary.number_words { define(edit all, :number(index + 1), [word]) }

  // Without these, a row of "twenty-one" would be read as two rows.
  for index, word in vocabulary.number_words[..9] {
    define(edit all, :number(21 + index), ["twenty-{word}"])
  }

  define(edit all, :reference(:field), ["of the field"])
  define(edit all, :reference(:last), ["of the last, of the same"])
  define(edit all, :counterchanged, ["counterchanged, all counterchanged"])
  define(edit all, :as_many, ["as many"])
  define(edit all, :article, ["a, an"])
  define(edit all, :semy, ["semy of"])
  define(edit all, :upon, ["on, upon"])
  define(edit all, :charged_with, ["charged with"])
  define(edit all, :between, ["between"])
  define(edit all, :within, ["within"])
  define(edit all, :all_within, ["all within"])
  define(edit all, :party, ["party, parted"])
  define(edit all, :conjunction, ["and, &"])
  all.push((",", :comma))
  all.push((";", :comma))
  all
}

// Each of `lists` has phrases with commas between them.
fn define(edit all: List<(Text, Meaning)>, meaning: Meaning, lists: [Str]) {
  for list in lists {
    for phrase in list.split(',') {
      if not phrase.is_blank() { all.push((phrase_key(phrase), meaning)) }
    }
  }
}

fn phrase_key(phrase: Str) -> Text { phrase.trim().lower_ascii().replace("-", " ") }

fn is_punctuation(c: Char) -> Bool { c is ',' | ';' | '&' }
fn is_gap(c: Char) -> Bool { c.is_space() or c is '.' | '(' | ')' }

// Punctuation is a word by itself. A hyphen that follows a word only ends it, as a space would.
fn split_words(blazon: Str) -> List<Word> {
  var words = List<Word>(), start = 0
  for (at, c) in unicode.char_indices(blazon) {
    if not (is_gap(c) or is_punctuation(c) or (c == '-' and at > start)) { continue }

    if at > start { words.push(word_at(blazon, start, at)) }
    start = at + c.utf8_size()
    if is_punctuation(c) { words.push(word_at(blazon, at, start)) }
  }

  if blazon.size > start { words.push(word_at(blazon, start, blazon.size)) }
  words
}

fn word_at(blazon: Str, start: Size, end: Size) -> Word {
  typed = blazon[start..end].lower_ascii()
  Word { text: vocabulary.abbreviations.get(typed) else typed, span: Span { start, end } }
}

// Returns the meaning of the longest phrase that `words` begins with, and its number of words.
fn first_phrase(words: [Word]) -> (Meaning, Size) {
  if look_up(phrases, words) is some(found) { return found }
  if look_up(strewn_names, words) is some((_, size)) { return (:semy, size) }
  if words.size > 1 and words[0].text == "of" {
    if is_digits(words[1]) { return (:piece_count(read_digits(words[1], least: 0)), 2) }
    if look_up(phrases, words[1..]) is some((:number(count), size)) {
      return (:piece_count(count), size + 1)
    }
  }

  if known_words.has(words[0].text) {
    fail Refusal { span: broken_phrase(words), problem: :unknown_phrase }
  }

  if not is_digits(words[0]) { fail Refusal { span: words[0].span, problem: :unknown_word } }
  (:number(read_digits(words[0], least: 1)), 1)
}

fn look_up(meanings: Map<Text, Meaning>, words: [Word]) -> (Meaning, Size)? {
  for size in reverse 1..=min(longest_phrase, words.size) {
    if meanings.get(joined(words[..size])) is some(meaning) { return (meaning, size) }
  }

  none
}

fn joined(words: [Word]) -> Text { words.map(word => word.text).join(" ") }

// Covers the words that could begin a phrase, and the first one that doesn't fit it.
fn broken_phrase(words: [Word]) -> Span {
  var size = 1
  while size < words.size
      and phrases.any((phrase, _) => phrase.starts_with("{joined(words[..size])} ")) {
    size += 1
  }

  Span { start: words[0].span.start, end: words[size - 1].span.end }
}

fn is_digits(word: Word) -> Bool { word.text.bytes.all(byte => byte.is_digit()) }

fn read_digits(word: Word, least: Int) -> Int {
  if word.text.to_int() is some(number) and number >= least { return number }
  fail Refusal { span: word.span, problem: :bad_number }
}

// Like `first_phrase`, for the last word of "of the first and second".
fn second_ordinal(earlier: [Token], word: Word) -> (Meaning, Size)? {
  if earlier.last()?.meaning is not some(:conjunction) { return none }

  index = try vocabulary.ordinals.find(word.text)
  before_and = try earlier[..earlier.size - 1].last_where(token => token.meaning is not :comma)
  if before_and.meaning is :reference(_) { (:reference(:ordinal(index + 1)), 1) } else { none }
}

pub fn tokenize(blazon: Str) -> List<Token> {
  claim if succeeds { result.last()?.meaning is some(:end) }

  words = split_words(blazon)
  var tokens = List<Token>(), at = 0
  while at < words.size {
    (meaning, size) = second_ordinal(tokens, words[at]) else first_phrase(words[at..])
    span = Span { start: words[at].span.start, end: words[at + size - 1].span.end }
    tokens.push(Token { meaning, span })
    if meaning is :semy and look_up(strewn_names, words[at..]) is some((name, _)) {
      tokens.push(Token { meaning: name, span })
    }

    at += size
  }

  tokens.push(Token { meaning: :end, span: Span { start: blazon.size, end: blazon.size } })
  tokens
}
