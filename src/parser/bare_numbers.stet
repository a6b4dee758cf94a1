// A bare number has no name after it, like the "one" of "two roses in chief and one in base".
//
// `repeat_name` adds the name to the tokens, and the new row is then read as any other piece is. It
// also records the number in `Parser.bare_numbers`, since a later "armed" or "as many" could mean
// either that row or both. The added token is marked `is_repeated`, which is where "as many"
// forgets the earlier counts, both in `read_figure` and in rules.stet, which sees only tokens.
part of parser

data BareNumber {
  token_at: Int,
  draft_at: Size,
  shares_color: Bool,  // the row before it was still waiting, so one word colors both
}

// Whether words like "and one in base" begin `ahead` tokens on, after emblems with a place.
fn Parser.has_bare_number(self, ahead: Size) -> Bool {
  (@peek(ahead), @peek(ahead + 1), @peek(ahead + 2)) is (:conjunction, :number(_), :place(_))
    and @last_draft().figure is :emblem(_)
    and not @last_draft().place.prefix.is_empty()
}

// Adds the latest figure's name after the "and" and the bare number that are next.
fn Parser.repeat_name(edit self) {
  proved require @has_bare_number(0)

  number_at = @at + 1
  var name_at = @at
  while @tokens[name_at].meaning.named_figure() is none {
    invariant rules.last_name(@tokens, name_at + 1) == rules.last_name(@tokens, number_at)

    name_at -= 1
  }

  name = @tokens[name_at].meaning
  repeated = Token { meaning: name, span: @tokens[number_at].span, is_repeated: true }
  @tokens.insert(number_at + 1, repeated)
  @bare_numbers.push(BareNumber {
    token_at: number_at,
    draft_at: @drafts.size,
    shares_color: @last_draft().color is none,
  })

  proof rules.later_words_change_nothing(old @tokens, @tokens, @at)
}

// Whether the latest figure has a bare number, and got its color along with the row before it.
fn Parser.is_part_ambiguous(self) -> Bool {
  @bare_numbers.last() is some(bare) and bare.draft_at == @drafts.size - 1 and bare.shares_color
}

// Says why "as many" has no count to repeat.
fn Parser.as_many_problem(self) -> Problem {
  if @bare_numbers.is_empty() { :no_earlier_count } else { :ambiguous_count }
}

spec fn token_positions(bare_numbers: [BareNumber]) -> [Int] {
  bare_numbers.map(bare => bare.token_at)
}
