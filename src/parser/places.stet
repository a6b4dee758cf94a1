// Reads places, such as "in chief". A place can come before its figure or after it.
part of parser

// Which figure a place belongs to, when it follows one.
type Owner = last_figure | next_figure

// Says whose place is next, or refuses it if that would be a guess. It goes by the commas on each
// side. `is_before_load` is as for `read_piece`.
fn Parser.place_owner(self, is_before_load: Bool) -> Owner {
  if @peek() is :place(:over_all) { return :next_figure }  // This always begins a new clause.

  has_comma_after = @peek(1) is :comma
  match (@is_after_comma(), has_comma_after) {
    // As in "two roses in chief, a canton".
    (false, true) => :last_figure

    // As in "a fess, in chief two roses", or "two roses, in chief and a bordure".
    (true, false) => {
      if @has_two_places() { fail @refusal(:two_places) }
      if @is_clause_opening() { :next_figure } else { :last_figure }
    }

    // The commas don't say, so it's the next figure's if that can take it.
    (false, false) | (true, true) => {
      if @could_be_for_canton() { fail @refusal(:ambiguous_place) }
      ahead = if has_comma_after { 2 } else { 1 }
      if not is_before_load and @has_free_piece(ahead) { :next_figure } else { :last_figure }
    }
  }
}

// Whether the place that's next begins a list after a comma, as in "a fess, in chief and in base".
// "Over all" begins a new clause, so it doesn't continue one.
fn Parser.has_two_places(self) -> Bool {
  ahead = if @peek(1) is :conjunction { @past_commas(2) } else { 1 }
  @is_after_comma() and @peek(ahead) is :place(next) and next is not :over_all
}

// Whether the place or formation that's next, or one of each, lies between a comma and a piece, as
// in "a lion, in base a canton". It's then that piece's, even if it has to be refused there.
fn Parser.is_clause_opening(self) -> Bool {
  ahead = match (@peek(), @peek(1)) {
    (_, :place(:over_all)) => return false
    (:place(_), :formation(_)) | (:formation(_), :place(_)) => 2
    else => 1
  }

  @is_after_comma() and (@peek(ahead) is :upon or @peek_piece(ahead) is not none)
}

// Whether the place that's next might be meant for a canton after it, and not for the latest
// figure. There's no such choice after strewn emblems, since they can't take a place either.
fn Parser.could_be_for_canton(self) -> Bool {
  next = @past_commas(1)
  ahead = if @peek(next) is :upon { next + 1 } else { next }
  @peek_piece(ahead) is some(:band(:canton)) and @last_draft().place is not :strewn
}

// Reads a place that comes after its figure.
fn Parser.move_last_draft(edit self, place: Place) {
  proved require @peek() == :place(place)

  if @last_draft().place is :strewn { fail @refusal(:strewn_detail) }
  if @last_draft().place is not :middle | :around { fail @refusal(:already_placed) }
  @last_draft().place = place
  @at += 1
}

// Reads a place that comes before its figure, if there is one.
fn Parser.read_place(edit self) -> Place? {
  place = try @peek_place()
  @skip_commas()
  if @has_two_places() { fail @refusal(:two_places) }
  @at += 1
  @skip_commas()
  place
}

// Returns the place that's `ahead` tokens on, or just past any commas there.
fn Parser.peek_place(self, ahead: Size = 0) -> Place? {
  if @peek(@past_commas(ahead)) is :place(place) { place } else { none }
}
