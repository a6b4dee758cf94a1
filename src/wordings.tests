// These tests start from a known shield, word it in many ways, and expect each wording to give that
// shield. The shield never passes through the parser, so what the parser drops can't go unnoticed.
import ./dice { Dice }
import ./english
import ./group { Arrangement, Group }
import ./helpers { parse }
import ./parts { Parts }
import ./pattern { Pattern }
import ./shield { Field, Paint, Partition, Piece, Place, Shield, contrasting, place_beneath }
import ./standard
import ./vocabulary { Band, Color, Count, Division, Emblem, Figure, Formation, Line, Motif }

fn Dice.maybe_comma(edit self) -> Text { @pick(["", ","]) }

// `phrases` has commas between them.
fn Dice.phrase(edit self, phrases: Str) -> Text {
  @pick(phrases.split(',').map(phrase => "{phrase.trim()}").filter(phrase => not phrase.is_empty()))
}

// Two colors are frequent, so that neighbors often share one.
fn Dice.color(edit self) -> Color {
  if @chance(2) { @pick(Color.all) } else { @pick([Color.gold, Color.red]) }
}

fn Dice.line(edit self) -> Line? {
  if @chance(2) { @pick(Line.all) } else { none }
}

fn Dice.color_other_than(edit self, taken: Color) -> Color {
  @pick(Color.all.filter(color => color != taken))
}

fn Dice.two_colors(edit self) -> (Color, Color) {
  first = @color()
  (first, @color_other_than(first))
}

fn Dice.pattern(edit self) -> Pattern {
  motif = @pick(Motif.all)
  line = if motif.takes_line { @line() } else { none }
  count: Int? = if motif.usual_pieces is none { none } else { @pick([6, 8]) }
  (first, second) = @two_colors()
  Pattern(motif, line, count, first, second)
}

fn Dice.paint(edit self) -> Paint {
  if @chance(5) { :patterned(@pattern()) } else { :plain(@color()) }
}

fn Dice.field(edit self) -> Field {
  if @chance(3) { return :plain(@color()) }
  if @chance(3) { return :patterned(@pattern()) }
  (first, second) = @two_colors()
  :divided(Partition { division: @pick(Division.all), line: @line(), first, second })
}

fn Dice.bands(edit self, count: Count, choices: [Band]) -> Piece {
  Piece {
    group: Group.unarranged(count),
    figure: :band(@pick(choices)),
    line: @line(),
    color: @paint(),
  }
}

fn Dice.emblems(edit self, group: Group) -> Piece {
  emblem: Emblem = if @chance(4) { :roundel } else { @pick(Emblem.all) }
  Piece { group, figure: :emblem(emblem), line: none, color: @paint() }
}

fn Dice.single(edit self) -> Piece {
  if @chance(2) { return @emblems(Group.unarranged(1)) }
  @bands(1, Band.all.filter(band => band is not :chief | :canton | :bordure))
}

fn Dice.several(edit self) -> Piece {
  if @chance(6) {
    return @bands(@pick([2, 3]), [:bar, :pallet, :bendlet, :bendlet_sinister, :chevronel])
  }

  var rows = List<Count>()
  for _ in 0..2 + @rng.below(2) { rows.push(1 + @rng.below(3)) }
  count = rows.sum()
  formation = @pick(Formation.all.filter(formation => formation.fewest <= count))
  arrangement: Arrangement = if @chance(2) { :rows(rows) } else { :formation(formation) }
  @emblems(Group.arranged(count, arrangement))
}

fn Dice.piece(edit self) -> Piece {
  if @chance(3) { @single() } else { @several() }
}

const chief_and_base_places: List<Place> = [
  :in_chief,
  :in_dexter_chief,
  :in_sinister_chief,
  :in_base,
]

table Edge | band: Band | place: Place | upon: Place {
  chief    | :chief     | :chief       | :on_chief
  canton   | :canton    | :canton      | :on_canton
  bordure  | :bordure   | :bordure     | :on_bordure
}

// The shield is already in the form that NOTES.md chooses: a lone figure is in the middle, and
// like rows are one group. The other forms are among the wordings.
fn Dice.shield(edit self) -> Shield {
  var pieces = Map<Place, Piece>()
  if @chance(2) {
    pieces[:middle] = @single()
    if @chance(2) { pieces[:around] = @several() }
    if @chance(2) { pieces[:on_middle] = @piece() }
  } else if @chance(2) {
    pieces[:middle] = if @chance(4) { @emblems(Group.unarranged(5)) } else { @several() }
  }

  rarity = @pick([2, 8])
  for place in chief_and_base_places {
    if @chance(rarity) { pieces[place] = @piece() }
  }

  for edge in Edge.all {
    if not @chance(rarity) { continue }
    pieces[edge.place] = @bands(1, [edge.band])
    if @chance(2) { pieces[edge.upon] = @piece() }
  }

  if not pieces.is_empty() and @chance(rarity) {
    top = @piece()
    (place, upon): (Place, Place) = if has_only_bordure(pieces) and top.figure is :emblem(_) {
      (:middle, :on_middle)
    } else {
      (:over_all, :on_over_all)
    }

    pieces[place] = top
    if top.group.count == 1 and @chance(2) { pieces[upon] = @piece() }
  }

  if @chance(4) { pieces[:strewn] = @emblems(Group.unarranged(1)) }

  field = @field()
  for place in Place.all {
    if pieces.has(place) and can_stay_counterchanged(field, pieces, place) and @chance(4) {
      pieces[place].color = :counterchanged
    }
  }

  if pieces.has(:in_base) and pieces.get(:in_chief)?.figure == pieces[:in_base].figure {
    other_color =
      @pick(Color.all.filter(color => not would_join(field, pieces[:in_chief].color, color)))
    pieces[:in_base].color = :plain(other_color)
  }

  for place in Place.all {
    if pieces.has(place) { pieces[place] = @with_parts(pieces[place]) }
  }

  Shield { field, pieces }
}

// Whether no figure but a bordure could lie under one over all.
fn has_only_bordure(pieces: Map<Place, Piece>) -> Bool {
  pieces.all((place, _) => place is :strewn | :bordure | :on_bordure | :over_all | :on_over_all)
}

fn Dice.with_parts(edit self, piece: Piece) -> Piece {
  if not piece.figure.is_beast() { return piece }

  claws = @part_color(piece.color)
  tongue = if @chance(3) { claws } else { @part_color(piece.color) }
  Piece { ..piece, parts: Parts { claws, tongue } }
}

fn Dice.part_color(edit self, own: Paint) -> Color? {
  color = @color()
  if own == :plain(color) or @chance(3) { none } else { color }
}

fn would_join(field: Field, upper: Paint, lower: Color) -> Bool {
  upper is :plain(color)
    and (color == lower or (is_divided_across(field) and field.colors() == (lower, some(color))))
}

fn can_stay_counterchanged(field: Field, pieces: Map<Place, Piece>, place: Place) -> Bool {
  if place_beneath(place) is some(host) { return pieces[host].color is not :plain(_) }
  if is_divided_across(field) {
    place is :strewn | :middle | :around | :bordure | :over_all
  } else {
    field is not :plain(_)
  }
}

fn is_divided_across(field: Field) -> Bool {
  field is :divided(partition) and partition.division is :per_fess | :per_chevron
}

// A piece, with the words that come before it and the place that follows its name.
data Mention { lead: Text, piece: Piece, place: Text = "", is_strewn: Bool = false }

fn Dice.placed(edit self, place: Place, piece: Piece) -> List<Mention> {
  words = @phrase("{place.prefix}, {place.synonyms}")
  [
    if @chance(2) {
      Mention { lead: "{@maybe_comma()} {words} {@maybe_comma()}", piece }
    } else {
      Mention { lead: "", piece, place: words }
    },
  ]
}

fn Dice.bearing(edit self, lead: Str, host: Piece, load: Piece?) -> List<Mention> {
  borne = load else return [Mention { lead, piece: host }]
  (before, between) = @pick([("on", ""), ("upon", ","), ("", "charged with")])
  [Mention { lead: "{lead} {before}", piece: host }, Mention { lead: between, piece: borne }]
}

// Sometimes words a piece in two rows as one row in chief and one in base.
fn Dice.whole_or_split(edit self, lead: Str, piece: Piece, has_room: Bool) -> List<Mention> {
  if has_room and piece.group.arrangement is some(:rows([top, bottom])) and @chance(2) {
    var rows = @placed(:in_chief, Piece { ..piece, group: Group.unarranged(top) })
      + @placed(:in_base, Piece { ..piece, group: Group.unarranged(bottom) })
    @rng.shuffle(edit rows)
    rows[0].lead = "{lead} {rows[0].lead}"
    rows[1].lead = "and {rows[1].lead}"
    return rows
  }

  [Mention { lead, piece }]
}

fn Dice.main_clause(edit self, pieces: Map<Place, Piece>) -> List<Mention> {
  middle = pieces.get(:middle) else return []
  load = pieces.get(:on_middle)
  has_room = not pieces.has(:in_chief) and not pieces.has(:in_base)
  if pieces.get(:around) is some(around) {
    surroundings = @whole_or_split("between", around, has_room)
    borne = load else return [Mention { lead: "", piece: middle }] + surroundings
    return [Mention { lead: "on", piece: middle }]
      + surroundings
      + [Mention { lead: "", piece: borne }]
  }

  is_alone =
    pieces.all((place, _) => place is :strewn | :middle | :on_middle | :bordure | :on_bordure)
  if is_alone and @chance(3) { return @bearing("over all", middle, load) }
  if load is none { @whole_or_split("", middle, has_room) } else { @bearing("", middle, load) }
}

fn Dice.mentions(edit self, pieces: Map<Place, Piece>) -> List<Mention> {
  var clauses = List<List<Mention>>()
  for place in chief_and_base_places {
    if pieces.get(place) is some(piece) { clauses.push(@placed(place, piece)) }
  }

  for edge in Edge.all {
    band = pieces.get(edge.place) else continue
    load = pieces.get(edge.upon)
    lead = if edge is :bordure and load is none { @pick(["", "within", "all within"]) } else { "" }
    clauses.push(@bearing(lead, band, load))
  }

  if pieces.get(:over_all) is some(top) {
    clauses.push(@bearing("over all", top, pieces.get(:on_over_all)))
  }

  // A band across a bordure has to be named after it.
  if not has_only_bordure(pieces) { @rng.shuffle(edit clauses) }
  for edit clause in clauses {
    clause[0].lead = "{@pick([",", ";", "and", ", &"])} {clause[0].lead}"
  }

  var figures = @main_clause(pieces) + clauses.flat_map(clause => clause)
  strewn = pieces.get(:strewn) else return figures
  if pieces.has(:middle) {
    // With nothing before it, "in chief," would be the place of the strewn emblems.
    joints: List<Text> = if figures[0].lead.ends_with(",") {
      [",", "and"]
    } else {
      [",", "and", ""]
    }

    figures[0].lead = "{@pick(joints)} {figures[0].lead}"
  }

  [Mention { lead: @maybe_comma(), piece: strewn, is_strewn: true }] + figures
}

// These are written out again here, so that a slip in the vocabulary's tables shows.
table names_of(color: Color) -> (Str, Str) {
  :gold   => ("Or, gold", "bezant")
  :silver => ("Argent, silver, ar., arg.", "plate")
  :red    => ("Gules, gu.", "torteau, torteaux")
  :blue   => ("Azure, az.", "hurt")
  :green  => ("Vert, vt.", "pomme, pomeis")
  :black  => ("Sable, sa.", "pellet, ogress, gunstone")
  :purple => ("Purpure, purp.", "golpe")
  :ermine => ("Ermine, erm.", "")
  :vair   => ("Vair", "")
}

const numbers: List<Text> = [
  "a, an, one", "two", "three", "four", "five", "six", "seven", "eight", "nine",
]

const ordinals: List<Text> = [
  "first, 1st", "second, 2nd", "third, 3rd", "fourth, 4th", "fifth, 5th", "sixth, 6th",
  "seventh, 7th", "eighth, 8th", "ninth, 9th",
]

// Writes one blazon, and remembers what it has said so that it can refer back.
type Herald { dice: Dice, field: Field, colors: List<Color> = [], counts: List<Count> = [] }

fn Herald.color(edit self, color: Color) -> Text {
  var choices: Text = names_of(color).0
  if Set.of(@colors).keys().find(color) is some(index) {
    choices += ", of the {@dice.phrase(ordinals[index])}"
    if @field == :plain(color) { choices += ", of the field" }
    if @colors.last() == color { choices += ", of the last, of the same" }
  }

  @colors.push(color)
  @dice.phrase(choices)
}

fn Herald.count(edit self, count: Count) -> Text {
  is_repeated = @counts.last_where(earlier => earlier > 1) == count
  @counts.push(count)
  if is_repeated and @dice.chance(2) {
    "as many"
  } else {
    @dice.phrase("{count}, {numbers[count - 1]}")
  }
}

fn Herald.line(edit self, line: Line?) -> Text {
  if line is some(shape) { @dice.phrase("{shape.term}, {shape.synonyms}") } else { "" }
}

fn Herald.figure(edit self, figure: Figure) -> Text {
  match figure {
    :band(band) => @dice.phrase("{band.term}, {band.plural}, {band.synonyms}")
    :emblem(emblem) => @dice.phrase("{emblem.term}, {emblem.plural}, {emblem.synonyms}")
  }
}

fn Herald.arrangement(edit self, group: Group) -> Text {
  match group.arrangement {
    none => ""
    some(:formation(:in_pale)) if @dice.chance(2) => "1 ".repeat(group.count)
    some(:formation(formation)) => @dice.phrase("{formation.term}, {formation.synonyms}")
    some(:rows(rows)) => rows.map(row => "{row}").join(@dice.pick(["-", ", ", " and "]))
  }
}

fn Herald.two_colors(edit self, first: Color, second: Color) -> Text {
  "{@dice.maybe_comma()} {@color(first)} {@dice.maybe_comma()} and {@color(second)}"
}

fn Herald.pattern(edit self, pattern: Pattern) -> Text {
  var details: List<Text> = [@line(pattern.line)]
  usual = if pattern.motif is :gyronny { 8 } else { 6 }
  if pattern.piece_count is some(count) and (count != usual or @dice.chance(2)) {
    @counts.push(count)
    details.push("of {@dice.phrase("{count}, {numbers[count - 1]}")}")
  }

  @dice.rng.shuffle(edit details)
  name = @dice.phrase("{pattern.motif.name}, {pattern.motif.synonyms}")
  "{name} {details.join(" ")} {@two_colors(pattern.first, pattern.second)}"
}

fn Herald.paint(edit self, paint: Paint) -> Text {
  match paint {
    :counterchanged => @dice.phrase("counterchanged, all counterchanged")
    :plain(color) => @color(color)
    :patterned(pattern) => @pattern(pattern)
  }
}

fn Herald.parts(edit self, parts: Parts) -> Text {
  var named = List<(Text, Color)>()
  if parts.claws is some(color) { named.push(("armed", color)) }
  if parts.tongue is some(color) { named.push(("langued", color)) }
  @dice.rng.shuffle(edit named)
  if parts.claws == parts.tongue and @dice.chance(2) {
    return "{named[0].0} and {named[1].0} {@color(named[0].1)}"
  }

  joint = @dice.pick([" ", ", ", " and "])
  named.map(((word, color)) => "{word} {@color(color)}").join(joint)
}

fn Herald.named_roundel(edit self, color: Color) -> Text {
  @colors.push(color)
  @dice.phrase(names_of(color).1)
}

fn Herald.field_words(edit self) -> Text {
  match @field {
    :plain(color) => @color(color)
    :divided(partition) => {
      division = @dice.phrase("{partition.division.term}, {partition.division.synonyms}")
      colors = @two_colors(partition.first, partition.second)
      "{@dice.pick(["", "Party"])} {division} {@line(partition.line)} {colors}"
    }
    :patterned(pattern) => @pattern(pattern)
  }
}

fn Herald.blazon(edit self, pieces: Map<Place, Piece>) -> Text {
  mentions = @dice.mentions(pieces)
  is_named = mentions.map(mention => {
    mention.piece.figure == :emblem(:roundel)
      and mention.piece.color is :plain(color)
      and names_of(color).1 != ""
      and @dice.chance(2)
  })

  var text = @field_words()
  for at, mention in mentions {
    piece = mention.piece
    count = if mention.is_strewn { "semy of" } else { @count(piece.group.count) }
    name = if is_named[at] and piece.color is :plain(color) {
      @named_roundel(color)
    } else {
      @figure(piece.figure)
    }

    // A piece may wait for its color if the next one that needs a color has the same, and no part's
    // color comes first.
    can_wait = piece.parts.is_empty()
      and is_named[at + 1..].find(false) is some(gap)
      and mentions[at + 1 + gap].piece.color == piece.color
    is_silent = is_named[at] or (can_wait and not @dice.chance(3))
    var details: List<Text> = [mention.place, @arrangement(piece.group)]
    paint = if is_silent { "" } else { @paint(piece.color) }
    details.push(paint)
    @dice.rng.shuffle(edit details)
    if not piece.parts.is_empty() and details.find(paint) is some(paint_at) {
      parts_at = paint_at + 1 + @dice.rng.below(details.size - paint_at)
      details.insert(parts_at, "{@dice.maybe_comma()} {@parts(piece.parts)}")
    }

    text += " {mention.lead} {count} {name} {@line(piece.line)} {details.join(" ")}"
  }

  text.words().list().join(" ")
}

// The blazon is compared too, so that a failure prints it.
fn expect_gives(blazon: Str, shield: Shield) {
  found: Shield? = parse(blazon) catch _ { none }
  expect (blazon, found) == (blazon, some(shield))
}

test "each wording of a known shield gives that shield" (seed: u32) {
  var dice = Dice(seed)
  for _ in 0..4 {
    shield = dice.shield()
    expect_gives(standard.wording(shield), shield)
    for _ in 0..5 {
      var herald = Herald { dice, field: shield.field }
      expect_gives(herald.blazon(shield.pieces), shield)
      dice = herald.dice
    }
  }
}

// Returns the shields that differ from this one in a single detail.
fn Dice.near_misses(edit self, shield: Shield) -> List<Shield> {
  fields: List<Field> = match shield.field {
    :plain(_) => [:plain(@color())]
    :divided(partition) => [
      Partition { ..partition, division: @pick(Division.all) },
      Partition { ..partition, line: @line() },
      Partition { ..partition, first: @color_other_than(partition.second) },
      Partition { ..partition, second: @color_other_than(partition.first) },
    ].map(changed => Field.divided(changed))
    :patterned(pattern) => @changed_patterns(pattern).map(changed => Field.patterned(changed))
  }

  var others = fields.map(field => Shield { ..shield, field })
  for place, piece in shield.pieces {
    for changed in @changed_pieces(piece) {
      if place is :strewn and changed.group != piece.group { continue }  // These have no number.

      var other = shield
      other.pieces[place] = changed
      others.push(other)
    }
  }

  others.filter(other => other != shield)
}

fn Dice.changed_patterns(edit self, pattern: Pattern) -> List<Pattern> {
  Pattern { motif, line, piece_count, first, second } = pattern
  changes: List<(Motif, Line?, Count?, Color, Color)> = [
    (@pick(Motif.all), line, piece_count, first, second),
    (motif, @line(), piece_count, first, second),
    (motif, line, 10, first, second),
    (motif, line, piece_count, @color(), second),
    (motif, line, piece_count, first, @color()),
    (motif, line, piece_count, second, first),
  ]

  changes.filter_map(change => Pattern(change.0, change.1, change.2, change.3, change.4) catch _ {
    none
  })
}

fn Dice.changed_pieces(edit self, piece: Piece) -> List<Piece> {
  color = @paint()
  recolored = Piece { ..piece, color, parts: contrasting(piece.parts, color) }
  if piece.figure is :band(_) { return [recolored, Piece { ..piece, line: @line() }] }

  count = max(piece.group.count, 2)
  formation = @pick(Formation.all.filter(formation => formation.fewest <= count))
  figure: Figure = :emblem(@pick(Emblem.all))
  [
    recolored,
    @with_parts(piece),
    Piece { ..piece, figure, parts: if figure.is_beast() { piece.parts } else { Parts {} } },
    Piece { ..piece, group: Group.arranged(count, :formation(formation)) },
  ]
}

test "the plain English leaves out no detail" (seed: u32) {
  var dice = Dice(seed)
  shield = dice.shield()
  for other in dice.near_misses(shield) {
    expect english.describe(other) != english.describe(shield)
  }
}
