// Reads how several emblems are arranged.
part of parser

// If two or more rows come next, returns them and their number of tokens. A number that's followed
// by a figure is that figure's count, and not a row. Nor is a bare number after rows that add up.
fn Parser.peek_rows(self) -> (List<Count>, Size)? {
  claim if result is some((_, size)) { @has_arrangement_words(size) }

  var rows = List<Count>(), size = 0, ahead = 0
  while @peek(ahead) is :number(row) and @peek(ahead + 1).named_figure() is none {
    rows.push(row)
    ahead += 1
    size = ahead
    ahead = @past_separators(ahead)
    if @has_bare_number(ahead - 1)
        and rows.size >= 2
        and rows.sum(each_row => i128(each_row)) == @last_draft().group.count {
      break
    }
  }

  if rows.size >= 2 { (rows, size) } else { none }
}

// Like `peek_rows`, for "two in chief and one in base".
fn Parser.peek_chief_and_base(self) -> (List<Count>, Size)? {
  claim if result is some((_, size)) { @has_arrangement_words(size) }

  (:number(top), :place(:in_chief)) = (@peek(), @peek(1)) else return none
  ahead = @past_separators(2)
  (:number(bottom), :place(:in_base)) = (@peek(ahead), @peek(ahead + 1)) else return none
  ([top, bottom], ahead + 2)
}

fn Parser.past_separators(self, start: Size) -> Size {
  claim every at in @at + start..@at + result {
    rules.meaning_at(@tokens, at) is :comma | :conjunction
  }

  var ahead = start
  while @peek(ahead) is :comma | :conjunction { ahead += 1 }
  ahead
}

// Whether the next `size` tokens are all of the kinds that an arrangement is written with.
spec fn Parser.has_arrangement_words(self, size: Int) -> Bool {
  every at in @at..@at + size { rules.is_arrangement_word(rules.meaning_at(@tokens, at)) }
}

// The next `size` tokens give the arrangement.
fn Parser.arrange_last_draft(edit self, arrangement: Arrangement, size: Size) {
  proved require @has_arrangement_words(size)

  span = Span { start: @span().start, end: @tokens[@at + size - 1].span.end }
  @last_draft().arrange(arrangement) catch problem { fail Refusal { span, problem } }
  proof rules.arrangement_names_nothing(@tokens, @at, @at + size)
  @at += size
}
