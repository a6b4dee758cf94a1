// Reads a blazon's tokens into a sketch, by this grammar:
//
//     blazon       = field [strewing] {["and"] [["all"] "within"] [place] clause}
//     field        = color | ["party"] division [line] color "and" color | pattern
//     pattern      = motif ([line] ["of" number] | "of" number line) color "and" color
//     strewing     = "semy of" emblem [paint]
//     clause       = piece [surroundings | "charged with" piece] | "on" piece [surroundings] piece
//     surroundings = "between" [place] piece {"and" [place] piece}
//     piece        = count figure [line] {paint | parts | place | formation | rows}
//     paint        = color | reference | pattern | ["all"] "counterchanged"
//     parts        = part ["and" part] (color | reference) ["and" parts]
//     part         = "armed" | "langued"
//     rows         = number ["and"] number {["and"] number} | number "in chief and" number "in base"
//
// A name that's left out, as in "two roses in chief and one in base", is added to the tokens.
import ./custom
import ./drafts { Draft, number_drafted, paint }
import ./group { Arrangement, Group }
import ./implied { Filling, Inference }
import ./palette { Palette, Reference }
import ./pattern { Pattern }
import ./problems { Problem, Refusal, Span }
import ./rules
import ./shield { Field, Paint, Partition, Place, edge_place, place_upon }
import ./tokens { Meaning, Token }
import ./vocabulary { Color, Count, Figure, Line, Motif, Part, repeated_form }

type Parser {
  tokens: List<Token>,
  typed: ProofOnly<List<Token>>,
  bare_numbers: ProofOnly<List<Int>> = proof_only([]),
  at: Size = 0,
  drafts: List<Draft> = [],
  palette: Palette,
  last_plural: Count? = none,  // what "as many" would mean
  inferences: List<Inference> = [],
}
  claim @at < @tokens.size and rules.meaning_at(@tokens, @tokens.size - 1) is :end

  // The tokens are those that were typed, with a name added after each bare number.
  claim @tokens == rules.spelled_out(@typed, @bare_numbers)

  // The palette holds the colors of exactly the tokens that have been read.
  claim @palette.field == rules.field_color(@tokens)
  claim @palette.named == rules.different_colors(@tokens, @at)
  claim @palette.last == rules.last_color(@tokens, @at)

  // Each figure that has been read has a draft, with the count and the colors that its words give
  // it.
  claim rules.are_drafts_of(@drafts, @tokens, @at)
  claim @last_plural == rules.last_plural(@tokens, @at)

// What a blazon says, before the usual arrangements are filled in and like placements are joined.
pub data Sketch {
  field: Field,
  drafts: List<Draft>,
  inferences: List<Inference>,
  bare_numbers: ProofOnly<List<Int>>,
}

pub fn read_sketch(take tokens: List<Token>) -> Sketch {
  proved require tokens.last()?.meaning is some(:end)
  claim if succeeds {
    full = rules.spelled_out(tokens, result.bare_numbers)
    rules.are_drafts_of(result.drafts, full, full.size - 1)
  }

  claim if succeeds {
    full = rules.spelled_out(tokens, result.bare_numbers)
    every figure: Figure, color: Paint {
      number_drafted(result.drafts, figure, color) == rules.number_named(full, figure, color)
    }
  }

  field_color: Color? = if tokens.first()?.meaning is some(:color(color)) { color } else { none }
  var parser = Parser { tokens, typed: proof_only(tokens), palette: Palette(field_color) }
  field = parser.read_field()
  parser.skip_commas()
  if parser.peek() is :semy { parser.read_strewing() }
  while parser.at < parser.tokens.size - 1 { parser.read_clause() }
  Sketch {
    field,
    drafts: parser.drafts,
    inferences: parser.inferences,
    bare_numbers: parser.bare_numbers,
  }
}

fn Parser.infer(edit self, span: Span, filling: Filling) {
  @inferences.push(Inference { span, filling })
}

// Looks `ahead` tokens past the next one.
fn Parser.peek(self, ahead: Size = 0) -> Meaning { @tokens.get(@at + ahead)?.meaning else :end }

fn Parser.is_after_comma(self) -> Bool { @tokens[@at - 1].meaning is :comma }
fn Parser.span(self) -> Span { @tokens[@at].span }

// Refuses the next token.
fn Parser.refusal(self, problem: Problem) -> Refusal { Refusal { span: @span(), problem } }

// Refuses a token that the grammar has no use for here. For "armed" or "langued", it's more help to
// say where that belongs than what was `expected`.
fn Parser.unexpected(self, expected: Problem) -> Refusal {
  @refusal(if @peek() is :part(_) { :stray_part } else { expected })
}

// Moves past the next token, if it has this meaning.
fn Parser.accept(edit self, meaning: Meaning) -> Bool {
  proved require meaning is :party | :conjunction | :within | :all_within | :upon | :between
    | :charged_with

  if @peek() != meaning { return false }
  @at += 1
  true
}

fn Parser.skip_commas(edit self) {
  while @peek() is :comma { @at += 1 }
}

fn Parser.past_commas(self, start: Size) -> Size {
  var ahead = start
  while @peek(ahead) is :comma { ahead += 1 }
  ahead
}

fn Parser.read_field(edit self) -> Field {
  proved require @drafts.is_empty()

  match @peek() {
    :color(_) => :plain(@read_color())
    :motif(motif) => {
      pattern = @next_pattern(motif)
      @pass_color(pattern.second)
      :patterned(pattern)
    }
    else => :divided(@read_partition())
  }
}

fn Parser.read_partition(edit self) -> Partition {
  proved require @drafts.is_empty()

  _ = @accept(:party)
  :division(division) = @peek() else fail @unexpected(:expected_field)
  @at += 1
  line = @read_line()
  first = @read_first_color(:expected_and)
  span = @span()
  second = @read_color()
  if second == first { fail Refusal { span, problem: :same_colors } }
  Partition { division, line, first, second }
}

// Returns the pattern that's next, and moves up to its second color but not past it.
fn Parser.next_pattern(edit self, motif: Motif) -> Pattern {
  proved require @peek() == :motif(motif)
  claim if succeeds { rules.paint_at(@tokens, @at) == :patterned(result) }
  claim if succeeds { rules.color_at(@tokens, @at) == result.second }

  name = @span()
  @at += 1
  early_line = @read_line()
  stated = @read_piece_count()
  line = early_line else @read_line()
  if stated is none and motif.usual_pieces is some(usual) { @infer(name, :piece_count(usual)) }

  prove rules.open_pattern(@tokens, @at) == rules.OpenPattern { motif, line, stated }
  first = @read_first_color(:expected_pattern_and)
  span = Span { start: name.start, end: @span().end }
  second = @next_color()
  Pattern(motif, line, stated, first, second) catch problem { fail Refusal { span, problem } }
}

fn Parser.read_piece_count(edit self) -> Int? {
  :piece_count(count) = @peek() else return none
  if count > 1 { @last_plural = count }
  @at += 1
  count
}

// Reads the first of two colors, and the "and" after it. `problem` refuses a blazon with no "and".
fn Parser.read_first_color(edit self, problem: Problem) -> Color {
  proved require @paints_nothing()
  claim if succeeds and rules.open_pattern(@tokens, old @at) is some(open) and open.first is none {
    rules.open_pattern(@tokens, @at) == rules.OpenPattern { ..open, first: result }
  }

  @skip_commas()
  color = @read_color()
  @skip_commas()
  if not @accept(:conjunction) { fail @unexpected(problem) }
  color
}

fn Parser.read_line(edit self) -> Line? {
  :line(line) = @peek() else return none
  @at += 1
  line
}

fn Parser.read_color(edit self) -> Color {
  proved require @paints_nothing()

  color = @next_color()
  @pass_color(color)
  color
}

// Returns the color that the next token gives, without moving past it.
fn Parser.next_color(edit self) -> Color {
  // A reference means the color that it points back to, and is refused only if there's none.
  claim if rules.color_at(@tokens, @at) is some(meant) {
    succeeds and result == meant
  } else {
    fails
  }

  match @peek() {
    :color(named) => named
    :reference(reference) => @resolve(reference)
    else => fail @unexpected(:expected_color)
  }
}

// Moves past the token that gives this color.
fn Parser.pass_color(edit self, color: Color) {
  proved require rules.color_at(@tokens, @at) == color and @paints_nothing()

  @at += 1
  @palette.note(color)
}

// This is so of the field's colors, and of the first color of a pattern.
spec fn Parser.paints_nothing(self) -> Bool {
  @drafts.is_empty() or (rules.open_pattern(@tokens, @at) is some(open) and open.first is none)
}

spec fn Parser.is_in_pattern(self) -> Bool { rules.open_pattern(@tokens, @at) is not none }

// Whether just these parts have been named, and are still short of their color.
spec fn Parser.are_waiting(self, parts: [Part]) -> Bool {
  every part: Part { rules.is_part_waiting(@tokens, @at, part) == parts.has(part) }
}

fn Parser.resolve(edit self, reference: Reference) -> Color {
  problem: Problem = if reference is :field { :divided_field } else { :too_few_colors }
  color = @palette.resolve(reference) else fail @refusal(problem)
  @infer(@span(), :reference(color))
  color
}

fn Parser.read_strewing(edit self) {
  proved require @peek() is :semy

  start = @span().start
  @at += 1
  if @peek() is :article | :number(_) | :as_many { fail @refusal(:strewn_detail) }
  if @peek().named_figure() is not some(:emblem(_)) { fail @unexpected(:expected_emblem) }

  draft = @read_figure(start, 1)
  @infer_name(draft, :strewing(draft.figure))
  @last_draft().place = :strewn
  @read_details(is_before_load: false)
}

fn Parser.read_clause(edit self) {
  _ = @accept(:conjunction)
  is_within = @accept(:within) or @accept(:all_within)
  if is_within and @peek(1) != :figure(:band(:bordure)) { fail @unexpected(:expected_bordure) }

  is_first = @drafts.all(draft => draft.place is :strewn)
  place = @read_place()
  is_bearing = @accept(:upon)
  host = @read_piece(place)

  // A later figure might be meant to share the place before it, as in "on a chief a lion and a
  // rose", so the middle would only be a guess.
  if host.place is :middle and not is_first { fail Refusal { span: host.span, problem: :unplaced } }

  is_surrounded = host.place is :middle and @accept(:between)
  if is_surrounded { @read_surroundings(host, is_bearing) }
  if is_bearing or (not is_surrounded and @accept(:charged_with)) { @read_borne_piece(host) }
  if @peek() is :between { fail @refusal(:stray_between) }
  if @peek() is :charged_with { fail @refusal(:stray_charged_with) }
  if @is_bordure_ambiguous() { fail @refusal(:ambiguous_bordure) }
}

// Whether "within a bordure" is next, straight after what a canton bears.
fn Parser.is_bordure_ambiguous(self) -> Bool {
  @peek() is :within
    and @peek_piece(1) is some(:band(:bordure))
    and @last_draft().place is :on_canton
    and not @is_after_comma()
}

// Returns the place that's `ahead` tokens on, or just past any commas there.
fn Parser.peek_place(self, ahead: Size = 0) -> Place? {
  if @peek(@past_commas(ahead)) is :place(place) { place } else { none }
}

fn Parser.read_place(edit self) -> Place? {
  place = try @peek_place()
  @skip_commas()
  if @has_two_places() { fail @refusal(:two_places) }
  @at += 1
  @skip_commas()
  place
}

fn Parser.read_borne_piece(edit self, host: Draft) {
  if host.group.count == 1 and place_upon(host.place) is some(place) {
    _ = @read_piece(place)
  } else {
    fail Refusal { span: host.span, problem: :cannot_bear }
  }
}

// Reads one piece that lies all around, or a list of pieces that each have their place.
fn Parser.read_surroundings(edit self, host: Draft, is_before_load: Bool) {
  if @peek_place() is some(:over_all) {
    @skip_commas()
    fail @unexpected(:expected_count)
  }

  place = @read_place()
  first = @read_piece(place else :around, is_before_load)
  if can_imply_chief(host, first) and @is_next_surrounding_in_base(is_before_load) {
    @last_draft().place = :in_chief
    @infer(first.span, :in_chief)
  } else if first.place is :around {
    if first.group.count == 1 { fail Refusal { span: first.span, problem: :between_one } }
    return
  }

  while @read_next_surrounding(is_before_load) is some(next) {
    if next.place is :middle { fail Refusal { span: next.span, problem: :unplaced } }
  }
}

// Reads "and" and a piece, or returns none if the list of surroundings has ended.
fn Parser.read_next_surrounding(edit self, is_before_load: Bool) -> Draft? {
  if @peek() is not :conjunction { return none }
  if @peek_place(1) is none and not @has_free_piece(1) { return none }
  if @peek_place(1) is some(:over_all) { return none }  // This begins a new clause.

  @at += 1
  place = @read_place()
  @read_piece(place, is_before_load)
}

// Whether `first` lies in chief in "`host` between `first` and a heart in base".
fn can_imply_chief(host: Draft, first: Draft) -> Bool {
  host.figure is :band(band)
    and custom.separates_chief_from_base(band)
    and first.figure is :emblem(_)
    and first.group.count <= 2
    and first.group.arrangement is none
    and first.place is :around
}

// A piece's place may be the last of its words, so this reads ahead in a copy of the parser.
fn Parser.is_next_surrounding_in_base(self, is_before_load: Bool) -> Bool {
  var scout = copy self
  scout.read_next_surrounding(is_before_load)?.place is some(:in_base)
}

// If a piece begins `ahead` tokens on, returns its figure.
fn Parser.peek_piece(self, ahead: Size) -> Figure? {
  if @peek(ahead) is not :article | :number(_) | :as_many { return none }
  @peek(ahead + 1).named_figure()
}

// Whether a piece begins `ahead` tokens on, and could lie anywhere.
fn Parser.has_free_piece(self, ahead: Size) -> Bool {
  @peek_piece(ahead) is some(figure) and edge_place(figure) is none
}

// Adds a draft, and returns it. `place` is where the words before it put it, if they did.
// `is_before_load` is true inside "on a fess between …", where what the fess bears is still to
// come. That can't have a place of its own, so only a comma keeps a place from being this piece's.
fn Parser.read_piece(edit self, place: Place?, is_before_load: Bool = false) -> Draft {
  start = @span().start
  count = @read_count()
  draft = @read_figure(start, count)
  @infer_name(draft, :name(count, draft.figure))

  edge = edge_place(draft.figure)
  if edge is not none and place is not none {
    fail Refusal { span: draft.span, problem: :edge_band_moved }
  }

  @last_draft().place = place else edge else :middle
  @read_details(is_before_load)
  @last_draft()
}

fn Parser.infer_name(edit self, draft: Draft, name: Filling) {
  @infer(draft.span, name)
  if draft.color is some(:plain(color)) { @infer(draft.span, :own_color(color)) }
}

fn Parser.last_draft(self) -> edit Draft { @drafts[@drafts.size - 1] }

// Adds a draft for a figure with its line, and returns it. Its count began at the byte `start`.
fn Parser.read_figure(edit self, start: Size, count: Count) -> Draft {
  proved require rules.count_of(@tokens, @at) == count
  claim if succeeds { not @is_in_pattern() and @are_waiting([]) }

  name = @peek()
  figure = name.named_figure() else fail @unexpected(:expected_figure)
  span = Span { start, end: @span().end }

  var draft = Draft { span, group: Group.unarranged(count), figure }
  if figure is :band(band) {
    if @peek(1) is :line(line) { draft.line = line }
    if count > 1 {
      narrow = repeated_form(band) else fail Refusal { span, problem: :not_repeatable }
      draft.figure = :band(narrow)
    }
  }

  if name is :roundel(roundel) {
    draft.color = :plain(roundel.color)
    @palette.note(roundel.color)
  }

  if @tokens[@at].is_repeated {
    draft.shares_color = @last_draft().color is none
    @last_plural = none
  } else if count > 1 {
    @last_plural = count
  }

  @at += if draft.line is none { 1 } else { 2 }
  @drafts.push(draft)
  draft
}

fn Parser.read_count(edit self) -> Count {
  count: Count = match @peek() {
    :article => 1
    :number(number) => number
    :as_many => @last_plural else {
      is_after_bare_number = @tokens[..@at].any(token => token.is_repeated)
      fail @refusal(if is_after_bare_number { :ambiguous_count } else { :no_earlier_count })
    }
    :semy => fail @refusal(:stray_semy)
    else => fail @unexpected(:expected_count)
  }

  @at += 1
  count
}

// Reads all that follows a figure's name.
fn Parser.read_details(edit self, is_before_load: Bool) {
  proved require not @is_in_pattern() and @are_waiting([])

  loop {
    invariant not @is_in_pattern() and @are_waiting([])

    @skip_commas()
    match @peek() {
      :color(_) | :reference(_) | :motif(_) | :counterchanged => @read_paint()
      :part(_) => @read_parts()
      :conjunction if @peek(1) is :part(_) and not @last_draft().parts.is_empty() => @at += 1
      :place(:over_all) => return  // This always begins a new clause.
      :place(_) if @has_two_places() => fail @refusal(:two_places)
      :place(_) | :formation(_) if @is_clause_opening() => return
      :place(_) if @last_draft().place is :strewn and not @is_next_piece_placed() =>
        fail @refusal(:strewn_detail)
      :place(_) if @is_place_ambiguous() => fail @refusal(:ambiguous_place)
      :place(place) if is_before_load or not @is_next_piece_placed() => @move_last_draft(place)
      :formation(formation) => @arrange_last_draft(:formation(formation), 1)
      :conjunction if @has_bare_number(0) => return @repeat_name()
      else => {
        (rows, size) = @peek_rows() else @peek_chief_and_base() else return
        @arrange_last_draft(:rows(rows), size)
      }
    }
  }
}

// Reads "armed", "langued" or both, and the color that follows.
fn Parser.read_parts(edit self) {
  proved require @peek() is :part(_) and not @is_in_pattern() and @are_waiting([])
  claim if succeeds { not @is_in_pattern() and @are_waiting([]) }

  if not @last_draft().figure.is_beast() { fail @refusal(:stray_part) }
  if @last_draft().color is none { fail @refusal(:part_before_color) }
  if @last_draft().shares_color { fail @refusal(:ambiguous_part) }

  var named = List<Part>()
  while @peek() is :part(part) {
    invariant not @is_in_pattern() and @are_waiting(named)

    if named.has(part) or @last_draft().parts.get(part) is not none {
      fail @refusal(:repeated_part)
    }

    named.push(part)
    @at += 1
    @skip_commas()
    if (@peek(), @peek(1)) is not (:conjunction, :part(_)) { break }
    @at += 1
  }

  match @peek() {
    :color(_) | :reference(_) => @read_part_color(named)
    :motif(_) | :counterchanged => fail @refusal(:two_colored_part)
    else => fail @refusal(:expected_color)
  }
}

// Reads a color for these parts of the latest figure.
fn Parser.read_part_color(edit self, parts: [Part]) {
  proved require not @is_in_pattern() and @are_waiting(parts) and not parts.is_empty()
  claim if succeeds { not @is_in_pattern() and @are_waiting([]) }

  color = @next_color()
  @at += 1
  @palette.note(color)
  @drafts[@drafts.size - 1].parts.paint(parts, color)
}

// Reads a color for the waiting figures.
fn Parser.read_paint(edit self) {
  proved require not @is_in_pattern() and @are_waiting([])
  claim if succeeds { not @is_in_pattern() and @are_waiting([]) }

  start = @span().start
  color: Paint = match @peek() {
    :motif(motif) => :patterned(@next_pattern(motif))
    :counterchanged => :counterchanged
    else => :plain(@next_color())
  }

  span = Span { start, end: @span().end }
  for index, draft in @drafts {
    if draft.color is none and index < @drafts.size - 1 {
      @inferences.push(Inference { span: draft.span, filling: :later_color(color) })
    }
  }

  if @apply_paint(color) == 0 { fail Refusal { span, problem: :nothing_waiting } }
}

// Moves past the token that completes this color, and returns how many drafts were waiting for it.
fn Parser.apply_paint(edit self, color: Paint) -> Size {
  proved require rules.paint_at(@tokens, @at) == color and @are_waiting([])

  @at += 1
  match color {
    :plain(only) => @palette.note(only)
    :patterned(pattern) => @palette.note(pattern.second)
    :counterchanged => {}
  }

  paint(edit @drafts, color)
}

// Whether the place or formation that's next, or one of each, lies between a comma and a piece, as
// in "a lion, in base a canton". It's then that piece's, even if it has to be refused there.
fn Parser.is_clause_opening(self) -> Bool {
  ahead = match (@peek(), @peek(1)) {
    (_, :place(:over_all)) => return false
    (:place(_), :formation(_)) | (:formation(_), :place(_)) => 2
    else => 1
  }

  @is_after_comma() and (@peek(ahead) is :upon or @peek_piece(ahead) is not none)
}

// Whether the place that's next begins a list after a comma, as in "a fess, in chief and in base".
// "Over all" begins a new clause, so it doesn't continue one.
fn Parser.has_two_places(self) -> Bool {
  ahead = if @peek(1) is :conjunction { @past_commas(2) } else { 1 }
  @is_after_comma() and @peek(ahead) is :place(next) and next is not :over_all
}

// Whether the place that's next comes before a canton, with a comma on neither side or on both.
fn Parser.is_place_ambiguous(self) -> Bool {
  next = @past_commas(1)
  ahead = if @peek(next) is :upon { next + 1 } else { next }
  @is_after_comma() == (next > 1) and @peek_piece(ahead) is some(:band(:canton))
}

// A place can come before its piece or after it. This says whether the one that's next is for the
// piece that follows, as in "a fess, in chief two roses" but not "two roses in chief, a canton".
fn Parser.is_next_piece_placed(self) -> Bool {
  is_set_off = @is_after_comma() and @peek(1) is :comma
  ahead = if is_set_off { 2 } else { 1 }
  @has_free_piece(ahead)
}

fn Parser.move_last_draft(edit self, place: Place) {
  proved require @peek() == :place(place)

  if @last_draft().place is not :middle | :around { fail @refusal(:already_placed) }
  @last_draft().place = place
  @at += 1
}

// Whether words like "and one in base" begin `ahead` tokens on, after emblems with a place.
fn Parser.has_bare_number(self, ahead: Size) -> Bool {
  (@peek(ahead), @peek(ahead + 1), @peek(ahead + 2)) is (:conjunction, :number(_), :place(_))
    and @last_draft().figure is :emblem(_)
    and not @last_draft().place.prefix.is_empty()
}

// Adds the latest figure's name after the "and" and the bare number that are next.
fn Parser.repeat_name(edit self) {
  proved require @has_bare_number(0)

  number_at = @at + 1
  var name_at = @at
  while @tokens[name_at].meaning.named_figure() is none {
    invariant rules.last_name(@tokens, name_at + 1) == rules.last_name(@tokens, number_at)

    name_at -= 1
  }

  name = @tokens[name_at].meaning
  repeated = Token { meaning: name, span: @tokens[number_at].span, is_repeated: true }
  @tokens.insert(number_at + 1, repeated)
  @bare_numbers = proof_only(@bare_numbers + [number_at])
  proof rules.later_words_change_nothing(old @tokens, @tokens, @at)
}

// If two or more rows come next, returns them and their number of tokens. A number that's followed
// by a figure is that figure's count, and not a row. Nor is a bare number after rows that add up.
fn Parser.peek_rows(self) -> (List<Count>, Size)? {
  claim if result is some((_, size)) { @has_arrangement_words(size) }

  var rows = List<Count>(), size = 0, ahead = 0
  while @peek(ahead) is :number(row) and @peek(ahead + 1).named_figure() is none {
    rows.push(row)
    ahead += 1
    size = ahead
    ahead = @past_separators(ahead)
    if @has_bare_number(ahead - 1)
        and rows.size >= 2
        and rows.sum(each_row => i128(each_row)) == @last_draft().group.count {
      break
    }
  }

  if rows.size >= 2 { (rows, size) } else { none }
}

// Like `peek_rows`, for "two in chief and one in base".
fn Parser.peek_chief_and_base(self) -> (List<Count>, Size)? {
  claim if result is some((_, size)) { @has_arrangement_words(size) }

  (:number(top), :place(:in_chief)) = (@peek(), @peek(1)) else return none
  ahead = @past_separators(2)
  (:number(bottom), :place(:in_base)) = (@peek(ahead), @peek(ahead + 1)) else return none
  ([top, bottom], ahead + 2)
}

fn Parser.past_separators(self, start: Size) -> Size {
  claim every at in @at + start..@at + result {
    rules.meaning_at(@tokens, at) is :comma | :conjunction
  }

  var ahead = start
  while @peek(ahead) is :comma | :conjunction { ahead += 1 }
  ahead
}

// Whether the next `size` tokens are all of the kinds that an arrangement is written with.
spec fn Parser.has_arrangement_words(self, size: Int) -> Bool {
  every at in @at..@at + size { rules.is_arrangement_word(rules.meaning_at(@tokens, at)) }
}

// The next `size` tokens give the arrangement.
fn Parser.arrange_last_draft(edit self, arrangement: Arrangement, size: Size) {
  proved require @has_arrangement_words(size)

  span = Span { start: @span().start, end: @tokens[@at + size - 1].span.end }
  @last_draft().arrange(arrangement) catch problem { fail Refusal { span, problem } }
  proof rules.arrangement_names_nothing(@tokens, @at, @at + size)
  @at += size
}
