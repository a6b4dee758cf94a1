// Reads the colors of the field, of figures, and of claws and tongues.
part of parser

spec fn Parser.is_in_pattern(self) -> Bool { rules.open_pattern(@tokens, @at) is not none }

// Whether just these parts have been named, and are still short of their color.
spec fn Parser.are_waiting(self, parts: [Part]) -> Bool {
  every part: Part { rules.is_part_waiting(@tokens, @at, part) == parts.has(part) }
}

// Whether no pattern, "armed" or "langued" is half read, so that a color that came next would go to
// the waiting figures.
spec fn Parser.is_between_details(self) -> Bool { not @is_in_pattern() and @are_waiting([]) }

// This is so of the field's colors, and of the first color of a pattern.
spec fn Parser.paints_nothing(self) -> Bool {
  @drafts.is_empty() or (rules.open_pattern(@tokens, @at) is some(open) and open.first is none)
}

fn Parser.read_field(edit self) -> Field {
  proved require @drafts.is_empty()

  match @peek() {
    :color(_) => :plain(@read_color())
    :motif(motif) => {
      pattern = @next_pattern(motif)
      @pass_color(pattern.second)
      :patterned(pattern)
    }
    else => :divided(@read_partition())
  }
}

fn Parser.read_partition(edit self) -> Partition {
  proved require @drafts.is_empty()

  _ = @accept(:party)
  :division(division) = @peek() else fail @unexpected(:expected_field)
  @at += 1
  line = @read_line()
  first = @read_first_color(:expected_and)
  span = @span()
  second = @read_color()
  if second == first { fail Refusal { span, problem: :same_colors } }
  Partition { division, line, first, second }
}

// Reads a color for the waiting figures.
fn Parser.read_paint(edit self) {
  proved require @is_between_details()
  claim if succeeds { @is_between_details() }

  start = @span().start
  color: Paint = match @peek() {
    :motif(motif) => :patterned(@next_pattern(motif))
    :counterchanged => :counterchanged
    else => :plain(@next_color())
  }

  span = Span { start, end: @span().end }
  for index, draft in @drafts {
    if draft.color is none and index < @drafts.size - 1 {
      @inferences.push(Inference { span: draft.span, filling: :later_color(color) })
    }
  }

  if @apply_paint(color) == 0 { fail Refusal { span, problem: :nothing_waiting } }
}

// Moves past the token that completes this color, and returns how many drafts were waiting for it.
fn Parser.apply_paint(edit self, color: Paint) -> Size {
  proved require rules.paint_at(@tokens, @at) == color and @are_waiting([])

  @at += 1
  match color {
    :plain(only) => @palette.note(only)
    :patterned(pattern) => @palette.note(pattern.second)
    :counterchanged => {}
  }

  paint(edit @drafts, color)
}

// Reads "armed", "langued" or both, and the color that follows.
fn Parser.read_parts(edit self) {
  proved require @peek() is :part(_) and @is_between_details()
  claim if succeeds { @is_between_details() }

  if not @last_draft().figure.is_beast() { fail @refusal(:stray_part) }
  if @last_draft().color is none { fail @refusal(:part_before_color) }
  if @is_part_ambiguous() { fail @refusal(:ambiguous_part) }

  var named = List<Part>()
  while @peek() is :part(part) {
    invariant not @is_in_pattern() and @are_waiting(named)

    if named.has(part) or @last_draft().parts.get(part) is not none {
      fail @refusal(:repeated_part)
    }

    named.push(part)
    @at += 1
    @skip_commas()
    if (@peek(), @peek(1)) is not (:conjunction, :part(_)) { break }
    @at += 1
  }

  match @peek() {
    :color(_) | :reference(_) => @read_part_color(named)
    :motif(_) | :counterchanged => fail @refusal(:two_colored_part)
    else => fail @refusal(:expected_color)
  }
}

// Reads a color for these parts of the latest figure.
fn Parser.read_part_color(edit self, parts: [Part]) {
  proved require not @is_in_pattern() and @are_waiting(parts) and not parts.is_empty()
  claim if succeeds { @is_between_details() }

  color = @next_color()
  @at += 1
  @palette.note(color)
  @drafts[@drafts.size - 1].parts.paint(parts, color)
}

// Returns the pattern that's next, and moves up to its second color but not past it.
fn Parser.next_pattern(edit self, motif: Motif) -> Pattern {
  proved require @peek() == :motif(motif)
  claim if succeeds { rules.paint_at(@tokens, @at) == :patterned(result) }
  claim if succeeds { rules.color_at(@tokens, @at) == result.second }

  name = @span()
  @at += 1
  early_line = @read_line()
  stated = @read_piece_count()
  line = early_line else @read_line()
  if stated is none and motif.usual_pieces is some(usual) { @infer(name, :piece_count(usual)) }

  prove rules.open_pattern(@tokens, @at) == rules.OpenPattern { motif, line, stated }
  first = @read_first_color(:expected_pattern_and)
  span = Span { start: name.start, end: @span().end }
  second = @next_color()
  Pattern(motif, line, stated, first, second) catch problem { fail Refusal { span, problem } }
}

fn Parser.read_piece_count(edit self) -> Int? {
  :piece_count(count) = @peek() else return none
  if count > 1 { @last_plural = count }
  @at += 1
  count
}

// Reads the first of two colors, and the "and" after it. `problem` refuses a blazon with no "and".
fn Parser.read_first_color(edit self, problem: Problem) -> Color {
  proved require @paints_nothing()
  claim if succeeds and rules.open_pattern(@tokens, old @at) is some(open) and open.first is none {
    rules.open_pattern(@tokens, @at) == rules.OpenPattern { ..open, first: result }
  }

  @skip_commas()
  color = @read_color()
  @skip_commas()
  if not @accept(:conjunction) { fail @unexpected(problem) }
  color
}

fn Parser.read_line(edit self) -> Line? {
  :line(line) = @peek() else return none
  @at += 1
  line
}

fn Parser.read_color(edit self) -> Color {
  proved require @paints_nothing()

  color = @next_color()
  @pass_color(color)
  color
}

// Returns the color that the next token gives, without moving past it.
fn Parser.next_color(edit self) -> Color {
  // A reference means the color that it points back to, and is refused only if there's none.
  claim if rules.color_at(@tokens, @at) is some(meant) {
    succeeds and result == meant
  } else {
    fails
  }

  match @peek() {
    :color(named) => named
    :reference(reference) => @resolve(reference)
    else => fail @unexpected(:expected_color)
  }
}

// Moves past the token that gives this color.
fn Parser.pass_color(edit self, color: Color) {
  proved require rules.color_at(@tokens, @at) == color and @paints_nothing()

  @at += 1
  @palette.note(color)
}

fn Parser.resolve(edit self, reference: Reference) -> Color {
  problem: Problem = if reference is :field { :divided_field } else { :too_few_colors }
  color = @palette.resolve(reference) else fail @refusal(problem)
  @infer(@span(), :reference(color))
  color
}
