// Tests on generated blazons.
import ./dice { Dice }
import ./english
import ./helpers { parse }
import ./implied
import ./problems { Problem }
import ./reading { read_blazon }
import ./shield { Place }
import ./standard
import ./vocabulary { Band, Color, Division, Emblem, Figure, Formation, Line, Roundel }

type Position = Int where 1 <= it <= 4

// What follows a figure's name.
type Coloring = waits | named(Color) | of_the_field | of_the_last | of_the(Position)

// Each figure has the words before its name, its name and its place.
type Sentence = List<(Text, Text, Place)>

const sentences: List<Sentence> = [
  [
    ("on a", "bend", :middle),
    ("between two", "lions", :around),
    ("three", "mullets", :on_middle),
    ("and in base a", "rose", :in_base),
    ("on a", "chief", :chief),
    ("a", "crown", :on_chief),
    ("within a", "bordure", :bordure),
  ],
  [
    ("three", "roses", :middle),
    ("over all a", "fess", :over_all),
    ("charged with a", "heart", :on_over_all),
    ("and a", "canton", :canton),
  ],
  [("semy of", "billets", :strewn), ("on a", "bend", :middle), ("a", "rose", :on_middle)],
  [("in chief a", "crown", :in_chief), ("in canton a", "sword", :in_dexter_chief)],
]

fn coloring_words(coloring: Coloring) -> Text {
  match coloring {
    :waits => ""
    :named(color) => color.term
    :of_the_field => "of the field"
    :of_the_last => "of the last"
    :of_the(position) => "of the {["first", "second", "third", "fourth"][position - 1]}"
  }
}

// A plain model: a named roundel has its own color, and each other figure has the first color
// that's given at it or after it. `field` has the field's one or two colors.
fn model_colors(field: [Color], roundels: [Roundel?], colorings: [Coloring]) -> List<Color> {
  var history = copy field, given = List<Color?>(), is_waiting = false
  for at, coloring in colorings {
    if roundels[at] is some(roundel) { history.push(roundel.color) } else { is_waiting = true }

    different = Set.of(history).keys()
    color: Color? = match coloring {
      :waits => none
      :named(named) => named
      :of_the_field => if field.size == 1 { field[0] } else { fail Problem.divided_field }
      :of_the_last => history.last()
      :of_the(position) => different.get(position - 1) else fail Problem.too_few_colors
    }

    given.push(color)
    if color is some(known) {
      if not is_waiting { fail Problem.nothing_waiting }
      is_waiting = false
      history.push(known)
    }
  }

  var colors = List<Color>()
  for at in 0..given.size {
    next = given[at..].filter_map(color => color)
    colors.push(roundels[at]?.color else next.first() else fail Problem.no_color)
  }

  colors
}

// A figure's name is replaced by its item of `roundels`, if that's not none.
fn expect_model_colors(
  field: [Color],
  sentence: Sentence,
  roundels: [Roundel?],
  colorings: [Coloring],
) {
  var blazon = field.map(color => color.term).join(" and ") + ","
  if field.size == 2 { blazon = "Per pale {blazon}" }
  for at, (lead, name, _) in sentence {
    blazon += " {lead} {roundels[at]?.name else name} {coloring_words(colorings[at])}"
  }

  colors = model_colors(field, roundels, colorings[..sentence.size]) catch problem {
    _ = parse(blazon) catch refusal {
      expect refusal.problem == problem
      return
    }

    panic("{blazon} should have been refused")
  }

  pieces = parse(blazon).pieces
  expect pieces.size == sentence.size
  for at, (_, _, place) in sentence { expect pieces[place].color == :plain(colors[at]) }
}

test "colors and references agree with a plain model" (
  first: Color,
  second: Color,
  colorings: [Coloring; 7],
  roundels: [Roundel?; 7],
) {
  for sentence in sentences {
    with_roundels: List<Roundel?> = List.filled_by(sentence.size, at => {
      if sentence[at].2 is :chief | :canton | :bordure { none } else { roundels[at] }
    })

    without: List<Roundel?> = List.filled(sentence.size, none)
    for named in [without, with_roundels] {
      expect_model_colors([first], sentence, named, colorings)
      if second != first {
        expect_model_colors([first, second], sentence, named, colorings)
      }
    }
  }
}

fn Dice.color(edit self) -> Text {
  if @chance(6) { @pattern() } else { @pick([Color.gold, Color.red]).term }
}

fn Dice.pattern(edit self) -> Text {
  "{@pick(["checky", "barry", "paly wavy of four", "gyronny of 12"])} Or and Gules"
}

fn Dice.line(edit self) -> Text {
  if @chance(3) { @pick(Line.all).term } else { "" }
}

fn Dice.parts(edit self, emblem: Emblem) -> Text {
  if not Figure.emblem(emblem).is_beast() { return "" }
  @pick(["", "armed Or", "armed and langued Azure", "langued Or and armed of the first"])
}

fn Dice.single(edit self) -> Text {
  if @chance(3) {
    emblem = @pick(Emblem.all)
    return "a {emblem.term} {@color()} {@parts(emblem)}"
  }

  band = @pick(Band.all.filter(band => band is not :chief | :canton | :bordure))
  "a {band.term} {@line()} {@color()}"
}

// Roses are frequent, so that two places often hold the same emblem.
fn Dice.several(edit self) -> Text {
  count = 2 + @rng.below(5)
  if @chance(8) {
    return "{count} {@pick(["bars", "pales", "bends sinister"])} {@color()}"
  }

  formation = @pick(Formation.all.filter(formation => formation.fewest <= count))
  top = 1 + @rng.below(count - 1)
  arrangement = @pick(["", "", "{formation.term}", "{top} and {count - top}"])
  if @chance(6) { return "{count} {@pick(Roundel.all).plural} {arrangement}" }

  emblem: Emblem = if @chance(2) { :rose } else { @pick(Emblem.all) }
  "{count} {emblem.plural} {@color()} {arrangement} {@parts(emblem)}"
}

fn Dice.piece(edit self) -> Text {
  if @chance(3) { @single() } else { @several() }
}

fn Dice.maybe_bearing(edit self, host: Str) -> Text {
  if @chance(2) { host } else { "on {host} {@piece()}" }
}

// Returns the field, and then a clause for each of some places. They make a valid blazon.
fn Dice.clauses(edit self) -> List<Text> {
  var field = @pick(["Azure", "{@pick(Division.all).term} {@line()} Vert and Vair", @pattern()])
  if @chance(4) {
    field += " {@pick(["billety", "semy-de-lis", "semy of roses"])} {@color()}"
  }

  var clauses: List<Text> = [field]
  match @rng.below(4) {
    0 => {}
    1 => clauses.push(@piece())
    2 => clauses.push(@maybe_bearing(@single()))
    else => clauses.push(@maybe_bearing("{@single()} between {@several()}"))
  }

  for place in ["in chief", "in base", "in canton", "in sinister chief"] {
    if @chance(2) { clauses.push("{place} {@piece()}") }
  }

  for edge in ["a chief", "a canton", "a bordure"] {
    if @chance(3) { clauses.push(@maybe_bearing("{edge} {@line()} {@color()}")) }
  }

  if @chance(3) { clauses.push("over all {@maybe_bearing(@single())}") }
  clauses
}

test "the standard wording reads back as the same shield" (seed: u32) {
  var dice = Dice(seed)
  for _ in 0..20 {
    shield = parse(dice.clauses().join(", "))
    expect parse(standard.wording(shield)) == shield
  }
}

test "the order of the clauses after the first makes no difference" (seed: u32) {
  var dice = Dice(seed)
  var clauses = dice.clauses()
  shield = parse(clauses.join(", "))
  if clauses.size > 2 { dice.rng.shuffle(edit clauses[2..]) }
  expect parse(clauses.join(", ")) == shield
}

test "no clause is skipped" (seed: u32) {
  var dice = Dice(seed)
  clauses = dice.clauses()
  shield = parse(clauses.join(", "))
  for at in 1..clauses.size {
    expect parse((clauses[..at] + clauses[at + 1..]).join(", ")) != shield
  }
}

// Whatever the text is, it's refused with a message, or else it can be explained and read back.
fn expect_read_or_refused(blazon: Str) {
  reading = read_blazon(blazon) catch refusal {
    expect not refusal.message(blazon).is_empty()
    return
  }

  _ = implied.lines(blazon, reading.inferences)
  expect english.describe(reading.shield).ends_with(".")
  expect parse(standard.wording(reading.shield)) == reading.shield
}

test "a blazon with a word lost, moved or repeated is read or refused" (seed: u32) {
  var dice = Dice(seed)
  for _ in 0..20 {
    var words = dice.clauses().join(" , ").words().map(word => "{word}")
    word = words.remove(dice.rng.below(words.size))
    for _ in 0..dice.rng.below(3) { words.insert(dice.rng.below(words.size + 1), word) }
    expect_read_or_refused(words.join(" "))
  }
}

test "any text is read or refused" (text: Text) {
  expect_read_or_refused(text)
  expect_read_or_refused("Or, three roses {text}")
}

test "a blazon with some colors counterchanged is read or refused" (seed: u32) {
  var dice = Dice(seed)
  for field in ["Per fess", "Per chevron", "Per pale", "Barry"] {
    figures = dice.clauses()[1..].map(clause => {
      if dice.chance(2) and not clause.contains("and Gules") {
        clause.replace("Gules", "counterchanged")
      } else {
        clause
      }
    })

    expect_read_or_refused("{field} Or and Gules, {figures.join(", ")}")
  }
}
