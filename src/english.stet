// Describes a shield in plain English. Left and right are the viewer's.
import ./custom { formation_of_host }
import ./group { Arrangement }
import ./pattern { Pattern }
import ./shield { Field, Paint, Partition, Piece, Place, Shield, place_upon }
import ./vocabulary {
  Band, Color, Division, Emblem, Figure, Formation, Line, Motif, counted, listed, number_word,
}

pub fn describe(shield: Shield) -> Text {
  var text = describe_field(shield.field)
  var gap = if shield.field is :plain(_) { " " } else { ", " }
  if shield.pieces.get(:strewn) is some(strewn) {
    text += "{gap}scattered with {painted(strewn, is_plural: true)}"
    gap = ", "
  }

  if with_load(shield, :middle) is some(middle) { text += "{gap}with {middle}" }
  if describe_piece(shield, :around) is some(around) { text += ", between {around}" }
  text += "."

  for place in Place.all {
    if shield.pieces.get(place) is some(piece)
        and opening(place, piece.group.count > 1) is some(words)
        and with_load(shield, place) is some(rest) {
      text += " {words} {rest}."
    }
  }

  text
}

// The start of a place's sentence, or none if another sentence covers it.
fn opening(place: Place, is_plural: Bool) -> Text? {
  verb = if is_plural { "are" } else { "is" }
  match place {
    :in_chief => "At the top {verb}"
    :in_dexter_chief => "At the top left {verb}"
    :in_sinister_chief => "At the top right {verb}"
    :in_base => "At the bottom {verb}"
    :chief | :canton | :bordure => "It has"
    :over_all => "Over everything {verb}"
    :strewn | :middle | :around | :on_middle | :on_chief | :on_canton | :on_bordure
      | :on_over_all => none
  }
}

fn describe_field(field: Field) -> Text {
  match field {
    :plain(color) => "A{counted(1, color_name(color))[1..]} shield"
    :divided(partition) => "A shield {describe_partition(partition)}"
    :patterned(pattern) => "A shield {describe_pattern(pattern)}"
  }
}

fn describe_partition(partition: Partition) -> Text {
  (how, first_side, second_side) = division_words(partition.division)
  line = if partition.line is some(shape) { " by {counted(1, line_name(shape))} line" } else { "" }
  first = color_name(partition.first)
  second = color_name(partition.second)
  "divided {how}{line}, {first} {first_side} and {second} {second_side}"
}

fn describe_pattern(pattern: Pattern) -> Text {
  var shapes: Text = motif_name(pattern.motif)
  if pattern.line is some(line) { shapes = "{line_name(line)} {shapes}" }
  if pattern.piece_count is some(count) { shapes = "{number_word(count)} {shapes}" }
  "patterned in {shapes}, alternately {color_name(pattern.first)} and {color_name(pattern.second)}"
}

// Describes the piece at `place`, and whatever it bears.
fn with_load(shield: Shield, place: Place) -> Text? {
  host = try describe_piece(shield, place)
  upon = place_upon(place) else return host
  if describe_piece(shield, upon) is some(borne) { "{host} bearing {borne}" } else { host }
}

fn describe_piece(shield: Shield, place: Place) -> Text? {
  piece = try shield.pieces.get(place)
  name = piece_name(piece)
  arrangement = piece.group.arrangement else return name

  // A reader assumes that emblems on a band follow it.
  if arrangement is :formation(formation) and formation == formation_of_host(shield, place) {
    return name
  }

  "{name} {arrangement_name(arrangement)}"
}

fn piece_name(piece: Piece) -> Text {
  var words = painted(piece, is_plural: piece.group.count > 1)
  if piece.line is some(line) { words = "{line_name(line)} {words}" }
  counted(piece.group.count, words)
}

fn painted(piece: Piece, is_plural: Bool) -> Text {
  name = figure_name(piece.figure)
  var noun: Text = if is_plural { plural(name) } else { name }, asides = List<Text>()
  match piece.color {
    :plain(color) => noun = "{color_name(color)} {noun}"
    :patterned(pattern) => asides.push(describe_pattern(pattern))
    :counterchanged => asides.push("in the two colors beneath, swapped")
  }

  if not piece.parts.is_empty() { asides.push(describe_parts(piece, is_plural)) }
  if asides.is_empty() { noun } else { "{noun} ({asides.join("; ")})" }
}

fn describe_parts(piece: Piece, is_plural: Bool) -> Text {
  var items = List<Text>()
  if piece.parts.claws is some(color) {
    if piece.figure is :emblem(:eagle) { items.push(one_each("beak", color, is_plural)) }
    items.push("{color_name(color)} claws")
  }

  if piece.parts.tongue is some(color) { items.push(one_each("tongue", color, is_plural)) }
  "with {listed(items)}"
}

// Names something that each beast has one of, as in "a red tongue" or "red tongues".
fn one_each(noun: Str, color: Color, is_plural: Bool) -> Text {
  words = "{color_name(color)} {noun}"
  if is_plural { plural(words) } else { counted(1, words) }
}

fn plural(noun: Str) -> Text {
  if noun.strip_suffix("y") is some(stem) { return "{stem}ies" }
  if noun.strip_suffix("f") is some(stem) { return "{stem}ves" }
  if noun.ends_with("s") { "{noun}es" } else { "{noun}s" }
}

pub fn figure_name(figure: Figure) -> Str {
  match figure {
    :band(band) => band_name(band)
    :emblem(emblem) => emblem_name(emblem)
  }
}

pub fn arrangement_name(arrangement: Arrangement) -> Text {
  match arrangement {
    :formation(formation) => formation_name(formation)
    :rows(rows) => "in rows of {listed(rows.map(row => number_word(row)))}"
  }
}

pub table color_name(color: Color) -> Str {
  :ermine => "ermine-fur"
  :vair   => "squirrel-fur"
  :gold or :silver or :red or :blue or :green or :black or :purple => color.name
}

// How the field is divided, and where its first and second colors lie.
pub table division_words(division: Division) -> (Str, Str, Str) {
  :per_pale          => ("down the middle", "on the left", "on the right")
  :per_fess          => ("across the middle", "above", "below")
  :per_bend          => ("diagonally from the top left", "above", "below")
  :per_bend_sinister => ("diagonally from the top right", "above", "below")
  :per_chevron       => ("in an upside-down V", "above", "below")
  :per_saltire       => ("in an X", "at the top and bottom", "at the sides")
  :quarterly         => ("into quarters", "at the top left and bottom right", "in the other two")
}

pub table motif_name(motif: Motif) -> Str {
  :barry     => "horizontal stripes"
  :paly      => "vertical stripes"
  :bendy     => "diagonal stripes"
  :chevronny => "upside-down V stripes"
  :gyronny   => "wedges that meet in the middle"
  :checky    => "checkerboard squares"
  :lozengy   => "diamonds"
  :vairy     => "rows of bell shapes"
  :compony   => "a single row of squares"
}

pub table line_name(line: Line) -> Str {
  :wavy      => "wavy"
  :indented  => "zigzag"
  :engrailed => "scalloped"
  :invected  => "lobed"
  :embattled => "battlemented"
}

table band_name(band: Band) -> Str {
  :fess             => "horizontal band"
  :bar              => "horizontal stripe"
  :pale             => "vertical band"
  :pallet           => "vertical stripe"
  :bend             => "diagonal band"
  :bendlet          => "diagonal stripe"
  :bend_sinister    => "reversed diagonal band"
  :bendlet_sinister => "reversed diagonal stripe"
  :chevron          => "upside-down V"
  :chevronel        => "narrow upside-down V"
  :cross            => "cross"
  :saltire          => "diagonal cross"
  :chief            => "top band"
  :canton           => "top-left square"
  :bordure          => "border"
}

table emblem_name(emblem: Emblem) -> Str {
  :annulet               => "ring"
  :billet                => "upright rectangle"
  :cinquefoil            => "five-petaled flower"
  :crosslet              => "crossed cross"
  :eagle                 => "spread eagle"
  :escallop              => "scallop shell"
  :fleur_de_lis          => "lily"
  :garb                  => "wheat sheaf"
  :lion_rampant          => "rearing lion"
  :lion_passant          => "walking lion"
  :lion_passant_guardant => "full-faced walking lion"
  :lozenge               => "diamond"
  :martlet               => "footless bird"
  :mullet                => "star"
  :roundel               => "disc"
  :crescent or :crown or :heart or :rose or :sword or :tower => emblem.term
}

table formation_name(formation: Formation) -> Str {
  :in_fess          => "side by side"
  :in_pale          => "one above another"
  :in_bend          => "in a diagonal line from the top left"
  :in_bend_sinister => "in a diagonal line from the top right"
  :in_chevron       => "in an upside-down V"
  :in_cross         => "in the shape of a cross"
  :in_saltire       => "in the shape of an X"
  :in_orle          => "around the edge"
}
