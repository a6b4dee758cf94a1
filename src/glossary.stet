// Lists the vocabulary, with each word's meaning.
import unicode
import ./english
import ./shield { Place }
import ./vocabulary { Band, Color, Division, Emblem, Formation, Line, Motif, Roundel }

pub fn text() -> Text {
  sections = [
    section(
      "Colors",
      Color.all.map(color => row(color.term, english.color_name(color), color.synonyms))
        + [row("counterchanged", "in the two colors beneath, swapped", "all counterchanged")],
    ),
    section(
      "References",
      [
        row("of the field", "the color of an undivided field"),
        row("of the last", "the latest color", "of the same"),
        row("of the first and second", "two references, for a pattern's colors"),
        row("as many", "the latest number above one"),
      ] + vocabulary.ordinals.map(word => ordinal_row(word)),
    ),
    section("Divisions", Division.all.map(division => {
      row(division.term, "divided {english.division_words(division).0}", division.synonyms)
    })),
    section(
      "Patterns",
      Motif.all.map(motif => row(motif.name, english.motif_name(motif), motif.synonyms))
        + [row("barry of ten", "in ten pieces, as paly, bendy, chevronny and gyronny can be too")],
    ),
    section("Lines", Line.all.map(line => row(line.term, english.line_name(line), line.synonyms))),
    section(
      "Bands",
      Band.all.map(band => row(band.term, english.figure_name(:band(band)), band.synonyms)),
    ),
    section("Emblems", Emblem.all.map(emblem => {
      row(emblem.term, english.figure_name(:emblem(emblem)), emblem.synonyms)
    })),
    section("Lions and eagles", [
      row("armed X", "with claws, and an eagle's beak, of the color X"),
      row("langued X", "with a tongue of the color X"),
      row("armed and langued X", "with both of the color X", "langued and armed X"),
    ]),
    section("Roundels", Roundel.all.map(roundel => {
      row(roundel.name, "{english.color_name(roundel.color)} disc", roundel.synonyms)
    })),
    section(
      "Strewn fields",
      [row("semy of X", "scattered with X")]
        + vocabulary.strewings.map((short, name) => row(short, "semy of {name}")),
    ),
    section("Places", [
      row("on X Y", "Y lies on X", "upon X Y, X charged with Y"),
      row("X between Y", "Y lies around X"),
      row("within a bordure", "inside a border"),
      row("all within a bordure", "the whole shield is inside a border"),
      place_row(:in_chief, "at the top"),
      place_row(:in_dexter_chief, "at the top left"),
      place_row(:in_sinister_chief, "at the top right"),
      place_row(:in_base, "at the bottom"),
      place_row(:over_all, "over everything"),
    ]),
    section(
      "Arrangements",
      Formation.all.map(formation => {
        row(formation.term, english.arrangement_name(:formation(formation)), formation.synonyms)
      }) + [row("three, two and one", "in rows, from the top down", "3-2-1")],
    ),
    section("Other words", [
      row("a", "one", "an"),
      row("and", "joins colors, figures or rows", "&"),
      row("party", "divided, as in \"party per pale\"", "parted"),
    ]),
    section("Abbreviations", vocabulary.abbreviations.map((short, long) => row(short, long))),
  ]

  sections.join("\n")
}

fn section(title: Str, rows: [List<Text>]) -> Text {
  "{title}\n{unicode.format_table(rows, [:left, :left])}"
}

fn row(term: Str, meaning: Str, synonyms: Str = "") -> List<Text> {
  ["  {term}", if synonyms.is_empty() { meaning } else { "{meaning} (also: {synonyms})" }]
}

fn ordinal_row(ordinal: Str) -> List<Text> {
  row("of the {ordinal}", "the {ordinal} different color that was named")
}

fn place_row(place: Place, meaning: Str) -> List<Text> {
  row(place.prefix, meaning, place.synonyms)
}
