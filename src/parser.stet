// Reads a blazon's tokens into a sketch, by this grammar:
//
//     blazon       = field [strewing] {["and"] [["all"] "within"] [place] clause}
//     field        = color | ["party"] division [line] color "and" color | pattern
//     pattern      = motif ([line] ["of" number] | "of" number line) color "and" color
//     strewing     = "semy of" emblem [paint]
//     clause       = piece [surroundings | "charged with" piece] | "on" piece [surroundings] piece
//     surroundings = "between" [place] piece {"and" [place] piece}
//     piece        = count figure [line] {paint | parts | place | formation | rows}
//     paint        = color | reference | pattern | ["all"] "counterchanged"
//     parts        = part ["and" part] (color | reference) ["and" parts]
//     part         = "armed" | "langued"
//     rows         = number ["and"] number {["and"] number} | number "in chief and" number "in base"
//
// A name that's left out, as in "two roses in chief and one in base", is added to the tokens.
import ./custom
import ./drafts { Draft, number_drafted, paint }
import ./group { Arrangement, Group }
import ./implied { Filling, Inference }
import ./palette { Palette, Reference }
import ./pattern { Pattern }
import ./problems { Problem, Refusal, Span }
import ./rules
import ./shield { Field, Paint, Partition, Place, edge_place, place_upon }
import ./tokens { Meaning, Token }
import ./vocabulary { Color, Count, Figure, Line, Motif, Part, repeated_form }

part parser/arrangements, parser/bare_numbers, parser/colors, parser/places

type Parser {
  tokens: List<Token>,
  typed: ProofOnly<List<Token>>,
  bare_numbers: List<BareNumber> = [],
  at: Size = 0,
  drafts: List<Draft> = [],
  palette: Palette,
  last_plural: Count? = none,  // what "as many" would mean
  inferences: List<Inference> = [],
}
  claim @at < @tokens.size and rules.meaning_at(@tokens, @tokens.size - 1) is :end

  // The tokens are those that were typed, with a name added after each bare number.
  claim @tokens == rules.spelled_out(@typed, token_positions(@bare_numbers))

  // The palette holds the colors of exactly the tokens that have been read.
  claim @palette.field == rules.field_color(@tokens)
  claim @palette.named == rules.different_colors(@tokens, @at)
  claim @palette.last == rules.last_color(@tokens, @at)

  // Each figure that has been read has a draft, with the count and the colors that its words give
  // it.
  claim rules.are_drafts_of(@drafts, @tokens, @at)
  claim @last_plural == rules.last_plural(@tokens, @at)

// What a blazon says, before the usual arrangements are filled in and like placements are joined.
pub data Sketch {
  field: Field,
  drafts: List<Draft>,
  inferences: List<Inference>,
  bare_numbers: ProofOnly<List<Int>>,  // their positions among the tokens
}

pub fn read_sketch(take tokens: List<Token>) -> Sketch {
  proved require tokens.last()?.meaning is some(:end)
  claim if succeeds {
    full = rules.spelled_out(tokens, result.bare_numbers)
    rules.are_drafts_of(result.drafts, full, full.size - 1)
  }

  claim if succeeds {
    full = rules.spelled_out(tokens, result.bare_numbers)
    every figure: Figure, color: Paint {
      number_drafted(result.drafts, figure, color) == rules.number_named(full, figure, color)
    }
  }

  field_color: Color? = if tokens.first()?.meaning is some(:color(color)) { color } else { none }
  var parser = Parser { tokens, typed: proof_only(tokens), palette: Palette(field_color) }
  field = parser.read_field()
  parser.skip_commas()
  if parser.peek() is :semy { parser.read_strewing() }
  while parser.at < parser.tokens.size - 1 { parser.read_clause() }
  Sketch {
    field,
    drafts: parser.drafts,
    inferences: parser.inferences,
    bare_numbers: proof_only(token_positions(parser.bare_numbers)),
  }
}

fn Parser.infer(edit self, span: Span, filling: Filling) {
  @inferences.push(Inference { span, filling })
}

// Looks `ahead` tokens past the next one.
fn Parser.peek(self, ahead: Size = 0) -> Meaning { @tokens.get(@at + ahead)?.meaning else :end }

fn Parser.is_after_comma(self) -> Bool { @tokens[@at - 1].meaning is :comma }
fn Parser.span(self) -> Span { @tokens[@at].span }

// Refuses the next token.
fn Parser.refusal(self, problem: Problem) -> Refusal { Refusal { span: @span(), problem } }

// Refuses a token that the grammar has no use for here. For "armed" or "langued", it's more help to
// say where that belongs than what was `expected`.
fn Parser.unexpected(self, expected: Problem) -> Refusal {
  @refusal(if @peek() is :part(_) { :stray_part } else { expected })
}

// Moves past the next token, if it has this meaning.
fn Parser.accept(edit self, meaning: Meaning) -> Bool {
  proved require meaning is :party | :conjunction | :within | :all_within | :upon | :between
    | :charged_with

  if @peek() != meaning { return false }
  @at += 1
  true
}

fn Parser.skip_commas(edit self) {
  while @peek() is :comma { @at += 1 }
}

fn Parser.past_commas(self, start: Size) -> Size {
  var ahead = start
  while @peek(ahead) is :comma { ahead += 1 }
  ahead
}

fn Parser.read_strewing(edit self) {
  proved require @peek() is :semy

  start = @span().start
  @at += 1
  if @peek() is :article | :number(_) | :as_many { fail @refusal(:strewn_detail) }
  if @peek().named_figure() is not some(:emblem(_)) { fail @unexpected(:expected_emblem) }

  draft = @read_figure(start, 1)
  @infer_name(draft, :strewing(draft.figure))
  @last_draft().place = :strewn
  @read_details(is_before_load: false)
}

fn Parser.read_clause(edit self) {
  _ = @accept(:conjunction)
  is_within = @accept(:within) or @accept(:all_within)
  if is_within and @peek(1) != :figure(:band(:bordure)) { fail @unexpected(:expected_bordure) }

  is_first = @drafts.all(draft => draft.place is :strewn)
  place = @read_place()
  is_bearing = @accept(:upon)
  host = @read_piece(place)

  // A later figure might be meant to share the place before it, as in "on a chief a lion and a
  // rose", so the middle would only be a guess.
  if host.place is :middle and not is_first { fail Refusal { span: host.span, problem: :unplaced } }

  is_surrounded = host.place is :middle and @accept(:between)
  if is_surrounded { @read_surroundings(host, is_bearing) }
  if is_bearing or (not is_surrounded and @accept(:charged_with)) { @read_borne_piece(host) }
  if @peek() is :between { fail @refusal(:stray_between) }
  if @peek() is :charged_with { fail @refusal(:stray_charged_with) }
  if @is_bordure_ambiguous() { fail @refusal(:ambiguous_bordure) }
}

// Whether "within a bordure" is next, straight after what a canton bears.
fn Parser.is_bordure_ambiguous(self) -> Bool {
  @peek() is :within
    and @peek_piece(1) is some(:band(:bordure))
    and @last_draft().place is :on_canton
    and not @is_after_comma()
}

fn Parser.read_borne_piece(edit self, host: Draft) {
  if host.group.count == 1 and place_upon(host.place) is some(place) {
    _ = @read_piece(place)
  } else {
    fail Refusal { span: host.span, problem: :cannot_bear }
  }
}

// Reads one piece that lies all around, or a list of pieces that each have their place.
fn Parser.read_surroundings(edit self, host: Draft, is_before_load: Bool) {
  if @peek_place() is some(:over_all) {
    @skip_commas()
    fail @unexpected(:expected_count)
  }

  place = @read_place()
  first = @read_piece(place else :around, is_before_load)
  if can_imply_chief(host, first) and @is_next_surrounding_in_base(is_before_load) {
    @last_draft().place = :in_chief
    @infer(first.span, :in_chief)
  } else if first.place is :around {
    if first.group.count == 1 { fail Refusal { span: first.span, problem: :between_one } }
    return
  }

  while @read_next_surrounding(is_before_load) is some(next) {
    if next.place is :middle { fail Refusal { span: next.span, problem: :unplaced } }
  }
}

// Reads "and" and a piece, or returns none if the list of surroundings has ended.
fn Parser.read_next_surrounding(edit self, is_before_load: Bool) -> Draft? {
  if @peek() is not :conjunction { return none }
  if @peek_place(1) is none and not @has_free_piece(1) { return none }
  if @peek_place(1) is some(:over_all) { return none }  // This begins a new clause.

  @at += 1
  place = @read_place()
  @read_piece(place, is_before_load)
}

// Whether `first` lies in chief in "`host` between `first` and a heart in base".
fn can_imply_chief(host: Draft, first: Draft) -> Bool {
  host.figure is :band(band)
    and custom.separates_chief_from_base(band)
    and first.figure is :emblem(_)
    and first.group.count <= 2
    and first.group.arrangement is none
    and first.place is :around
}

// A piece's place may be the last of its words, so this reads ahead in a copy of the parser.
fn Parser.is_next_surrounding_in_base(self, is_before_load: Bool) -> Bool {
  var scout = copy self
  scout.read_next_surrounding(is_before_load)?.place is some(:in_base)
}

// If a piece begins `ahead` tokens on, returns its figure.
fn Parser.peek_piece(self, ahead: Size) -> Figure? {
  if @peek(ahead) is not :article | :number(_) | :as_many { return none }
  @peek(ahead + 1).named_figure()
}

// Whether a piece begins `ahead` tokens on, and could lie anywhere.
fn Parser.has_free_piece(self, ahead: Size) -> Bool {
  @peek_piece(ahead) is some(figure) and edge_place(figure) is none
}

// Adds a draft, and returns it. `place` is where the words before it put it, if they did.
// `is_before_load` is true inside "on a fess between …", where what the fess bears is still to
// come. That can't have a place of its own, so only a comma keeps a place from being this piece's.
fn Parser.read_piece(edit self, place: Place?, is_before_load: Bool = false) -> Draft {
  start = @span().start
  count = @read_count()
  draft = @read_figure(start, count)
  @infer_name(draft, :name(count, draft.figure))

  edge = edge_place(draft.figure)
  if edge is not none and place is not none {
    fail Refusal { span: draft.span, problem: :edge_band_moved }
  }

  @last_draft().place = place else edge else :middle
  @read_details(is_before_load)
  @last_draft()
}

fn Parser.infer_name(edit self, draft: Draft, name: Filling) {
  @infer(draft.span, name)
  if draft.color is some(:plain(color)) { @infer(draft.span, :own_color(color)) }
}

fn Parser.last_draft(self) -> edit Draft { @drafts[@drafts.size - 1] }

// Adds a draft for a figure with its line, and returns it. Its count began at the byte `start`.
fn Parser.read_figure(edit self, start: Size, count: Count) -> Draft {
  proved require rules.count_of(@tokens, @at) == count
  claim if succeeds { @is_between_details() }

  name = @peek()
  figure = name.named_figure() else fail @unexpected(:expected_figure)
  span = Span { start, end: @span().end }

  var draft = Draft { span, group: Group.unarranged(count), figure }
  if figure is :band(band) {
    if @peek(1) is :line(line) { draft.line = line }
    if count > 1 {
      narrow = repeated_form(band) else fail Refusal { span, problem: :not_repeatable }
      draft.figure = :band(narrow)
    }
  }

  if name is :roundel(roundel) {
    draft.color = :plain(roundel.color)
    @palette.note(roundel.color)
  }

  if @tokens[@at].is_repeated { @last_plural = none } else if count > 1 { @last_plural = count }

  @at += if draft.line is none { 1 } else { 2 }
  @drafts.push(draft)
  draft
}

fn Parser.read_count(edit self) -> Count {
  count: Count = match @peek() {
    :article => 1
    :number(number) => number
    :as_many => @last_plural else fail @refusal(@as_many_problem())
    :semy => fail @refusal(:stray_semy)
    else => fail @unexpected(:expected_count)
  }

  @at += 1
  count
}

// Reads all that follows a figure's name.
fn Parser.read_details(edit self, is_before_load: Bool) {
  proved require @is_between_details()

  loop {
    invariant @is_between_details()

    @skip_commas()
    match @peek() {
      :color(_) | :reference(_) | :motif(_) | :counterchanged => @read_paint()
      :part(_) => @read_parts()
      :conjunction if @peek(1) is :part(_) and not @last_draft().parts.is_empty() => @at += 1
      :place(place) => match @place_owner(is_before_load) {
        :last_figure => @move_last_draft(place)
        :next_figure => return
      }
      :formation(_) if @is_clause_opening() => return
      :formation(formation) => @arrange_last_draft(:formation(formation), 1)
      :conjunction if @has_bare_number(0) => return @repeat_name()
      else => {
        (rows, size) = @peek_rows() else @peek_chief_and_base() else return
        @arrange_last_draft(:rows(rows), size)
      }
    }
  }
}
