// Words the result of a comparison.
import ./compare { Comparison, Difference, FieldAspect, PieceAspect }
import ./english
import ./layout { arrangement_at }
import ./shield { Field, Paint, Place, Shield }
import ./standard
import ./vocabulary { Color, Line, number_word }

pub fn comparison(first: Shield, second: Shield, found: Comparison) -> List<Text> {
  differences = found.differences
  if differences.is_empty() { return ["Same shield: {standard.wording(first)}"] }

  heading: List<Text> = [
    "First:  {standard.wording(first)}",
    "Second: {standard.wording(second)}",
    "{differences.size.with_noun("difference")}:",
  ]

  heading + differences.map(difference => {
    "- {subject(difference)}: {value(found.first, difference)} vs. {value(found.second, difference)}"
  })
}

fn subject(difference: Difference) -> Text {
  match difference {
    :field(aspect) => "field, {aspect.name}"
    :presence(place) => place_name(place)
    :piece(place, aspect) => "{place_name(place)}, {aspect.name}"
  }
}

// What one shield has where the two differ.
fn value(shield: Shield, difference: Difference) -> Text {
  match difference {
    :field(aspect) => field_value(shield.field, aspect)
    :presence(place) => {
      piece = shield.pieces.get(place) else return "nothing"
      standard.colored(shield, place, piece)
    }
    :piece(place, aspect) => piece_value(shield, place, aspect)
  }
}

fn field_value(field: Field, aspect: FieldAspect) -> Text {
  match aspect {
    :division => match field {
      :plain(_) => "undivided"
      :divided(partition) => partition.division.term.lower_ascii()
      :patterned(pattern) => pattern.motif.name
    }
    :pieces => number_word(field.piece_count() else panic("only numbered pieces can differ"))
    :line => line_value(field.line())
    :colors => match field.colors() {
      (only, none) => color_value(only)
      (first, some(second)) => "{color_value(first)} and {color_value(second)}"
    }
  }
}

fn piece_value(shield: Shield, place: Place, aspect: PieceAspect) -> Text {
  piece = shield.pieces[place]
  match aspect {
    :figure => glossed(piece.figure.term(), english.figure_name(piece.figure))
    :line => line_value(piece.line)
    :count => number_word(piece.group.count)
    :color => paint_value(piece.color)
    :claws => paint_value(piece.color_of(:claws))
    :tongue => paint_value(piece.color_of(:tongue))
    :arrangement => {
      arrangement = arrangement_at(shield, place, piece) else return "not given"
      standard.arrangement_wording(arrangement)
    }
  }
}

fn paint_value(paint: Paint) -> Text {
  if paint is :plain(color) { color_value(color) } else { standard.paint_wording(paint) }
}

fn color_value(color: Color) -> Text { glossed(color.term, english.color_name(color)) }

fn line_value(line: Line?) -> Text {
  if line is some(shape) { glossed(shape.term, english.line_name(shape)) } else { "plain" }
}

fn glossed(term: Str, plain: Str) -> Text {
  if term == plain { term } else { "{term} ({plain})" }
}

table place_name(place: Place) -> Str {
  :strewn                       => "strewn emblems"
  :middle                       => "main figure"
  :on_middle                    => "on the main figure"
  :around                       => "around the main figure"
  :in_chief or :in_dexter_chief or :in_sinister_chief or :in_base or :over_all => place.prefix
  :chief or :canton or :bordure => place.name
  :on_chief                     => "on the chief"
  :on_canton                    => "on the canton"
  :on_bordure                   => "on the bordure"
  :on_over_all                  => "on the figure over all"
}
