// The colors and shapes that a blazon can name. In each table, `term` is the standard wording and
// `synonyms` has the other accepted ones, with commas between them.

pub table Color | term: Str | synonyms: Str = "" {
  gold          | "Or"      | "gold"
  silver        | "Argent"  | "silver"
  red           | "Gules"
  blue          | "Azure"
  green         | "Vert"
  black         | "Sable"
  purple        | "Purpure"
  ermine        | "Ermine"
  vair          | "Vair"
}

// The ways to divide the field, which is the shield's background, between two colors.
pub table Division  | term: Str   | synonyms: Str = "" {
  per_pale          | "Per pale"
  per_fess          | "Per fess"  | "per fesse"
  per_bend          | "Per bend"
  per_bend_sinister | "Per bend sinister"
  per_chevron       | "Per chevron"
  per_saltire       | "Per saltire"
  quarterly         | "Quarterly" | "per cross"
}

// The names of the patterns. One with no usual number of pieces can't be given a number.
pub table Motif | takes_line: Bool = false | usual_pieces: Count? = none | fewest_pieces: Count = 4
    | synonyms: Str = "" {
  barry     | true | 6
  paly      | true | 6
  bendy     | true | 6
  chevronny | _    | 6
  gyronny   | _    | 8 | 6
  checky    | _    | _ | _ | "chequy"
  lozengy
  vairy
  compony   | _    | _ | _ | "gobony"
}

// The shape of a dividing line, or of a band's edge. It's straight if the blazon names none.
pub table Line | term: Str   | synonyms: Str = "" {
  wavy         | "wavy"      | "undy"
  indented     | "indented"
  engrailed    | "engrailed"
  invected     | "invected"
  embattled    | "embattled" | "crenelly"
}

// The geometric figures, which heralds call ordinaries.
pub table Band     | term: Str          | plural: Str | synonyms: Str = "" {
  fess             | "fess"             | "fesses"    | "fesse"
  bar              | "bar"              | "bars"
  pale             | "pale"             | "pales"
  pallet           | "pallet"           | "pallets"   | "palet, palets"
  bend             | "bend"             | "bends"
  bendlet          | "bendlet"          | "bendlets"
  bend_sinister    | "bend sinister"    | "bends sinister"
  bendlet_sinister | "bendlet sinister" | "bendlets sinister"
  chevron          | "chevron"          | "chevrons"  | "cheveron, cheverons"
  chevronel        | "chevronel"        | "chevronels"
  cross            | "cross"            | "crosses"
  saltire          | "saltire"          | "saltires"
  chief            | "chief"            | "chiefs"
  canton           | "canton"           | "cantons"
  bordure          | "bordure"          | "bordures"  | "border, borders"
}

// Bands are narrow when there are several, so "three chevrons" are three chevronels. This is none
// for a band that can't be repeated.
pub table repeated_form(band: Band) -> Band? {
  :fess or :bar                                       => :bar
  :pale or :pallet                                    => :pallet
  :bend or :bendlet                                   => :bendlet
  :bend_sinister or :bendlet_sinister                 => :bendlet_sinister
  :chevron or :chevronel                              => :chevronel
  :cross or :saltire or :chief or :canton or :bordure => none
}

// The pictures, which heralds call charges. A beast in another posture is another emblem.
pub table Emblem        | term: Str = name        | plural: Str              | synonyms: Str = "" {
  annulet               | _                       | "annulets"
  billet                | _                       | "billets"
  cinquefoil            | _                       | "cinquefoils"
  crescent              | _                       | "crescents"
  crosslet              | "cross crosslet"        | "crosses crosslet"       | "cross crosslets, crosses crosslets, crosslet, crosslets"
  crown                 | _                       | "crowns"
  eagle                 | "eagle displayed"       | "eagles displayed"       | "eagle, eagles"
  escallop              | _                       | "escallops"              | "scallop, scallops"
  fleur_de_lis          | "fleur-de-lis"          | "fleurs-de-lis"          | "fleur-de-lys, fleurs-de-lys"
  garb                  | _                       | "garbs"
  heart                 | _                       | "hearts"
  lion_rampant          | "lion rampant"          | "lions rampant"          | "lion, lions"
  lion_passant          | "lion passant"          | "lions passant"
  lion_passant_guardant | "lion passant guardant" | "lions passant guardant" | "leopard, leopards, lion passant gardant, lions passant gardant"
  lozenge               | _                       | "lozenges"
  martlet               | _                       | "martlets"
  mullet                | _                       | "mullets"                | "molet, molets"
  rose                  | _                       | "roses"
  roundel               | _                       | "roundels"
  sword                 | _                       | "swords"
  tower                 | _                       | "towers"
}

// Roundels that are named for their color.
pub table Roundel | color: Color | plural: Str | synonyms: Str = "" {
  bezant          | :gold        | "bezants"
  plate           | :silver      | "plates"
  torteau         | :red         | "torteaux"  | "torteaus"
  hurt            | :blue        | "hurts"
  pomme           | :green       | "pommes"    | "pomeis"
  pellet          | :black       | "pellets"   | "ogress, ogresses, gunstone, gunstones"
  golpe           | :purple      | "golpes"
}

// Each is short for "semy of" these emblems.
pub const strewings: Map<Text, Text> = Map.of_pairs([
  ("semy-de-lis", "fleurs-de-lis"),
  ("crusilly", "crosses crosslet"),
  ("billety", "billets"),
  ("bezanty", "bezants"),
])

pub type Figure = band(Band) | emblem(Emblem)

pub fn Figure.term(self, is_plural: Bool = false) -> Str {
  match self {
    :band(band) => if is_plural { band.plural } else { band.term }
    :emblem(emblem) => if is_plural { emblem.plural } else { emblem.term }
  }
}

pub fn Figure.is_beast(self) -> Bool {
  self is :emblem(:eagle | :lion_rampant | :lion_passant | :lion_passant_guardant)
}

// The parts of a beast that can have a color of their own. An eagle's claws include its beak.
pub table Part | term: Str {
  claws        | "armed"
  tongue       | "langued"
}

// The arrangements that have a name, and the fewest emblems that can form each.
pub table Formation | term: Str    | fewest: Int = 2 | synonyms: Str = "" {
  in_fess           | "in fess"    | _               | "in fesse"
  in_pale           | "in pale"
  in_bend           | "in bend"
  in_bend_sinister  | "in bend sinister"
  in_chevron        | "in chevron"
  in_cross          | "in cross"   | 4
  in_saltire        | "in saltire" | 4
  in_orle           | "in orle"    | 3
}

pub type Count = Int where it >= 1

// These begin at one. Larger numbers are written in digits.
pub const number_words: List<Text> = [
  "one", "two", "three", "four", "five", "six", "seven", "eight", "nine", "ten", "eleven", "twelve",
  "thirteen", "fourteen", "fifteen", "sixteen", "seventeen", "eighteen", "nineteen", "twenty",
]

// There are as many of these as there are colors.
pub const ordinals: List<Text> = [
  "first", "second", "third", "fourth", "fifth", "sixth", "seventh", "eighth", "ninth",
]

// Each stands for one word, so they work inside a phrase too, as in "per chev." or "of the 2nd".
pub const abbreviations: Map<Text, Text> = Map.of_pairs([
  ("ar", "argent"),
  ("arg", "argent"),
  ("gu", "gules"),
  ("az", "azure"),
  ("vt", "vert"),
  ("sa", "sable"),
  ("purp", "purpure"),
  ("erm", "ermine"),
  ("qly", "quarterly"),
  ("qtly", "quarterly"),
  ("chev", "chevron"),
  ("chevs", "chevrons"),
  ("bord", "bordure"),
  ("engr", "engrailed"),
  ("ind", "indented"),
  ("emb", "embattled"),
  ("ramp", "rampant"),
  ("pass", "passant"),
  ("guard", "guardant"),
  ("gard", "guardant"),
  ("displ", "displayed"),
  ("dex", "dexter"),
  ("sin", "sinister"),
  ("betw", "between"),
  ("1st", "first"),
  ("2nd", "second"),
  ("3rd", "third"),
  ("4th", "fourth"),
  ("5th", "fifth"),
  ("6th", "sixth"),
  ("7th", "seventh"),
  ("8th", "eighth"),
  ("9th", "ninth"),
])

pub fn number_word(number: Count) -> Text {
  if number <= number_words.size { number_words[number - 1] } else { "{number}" }
}

// Puts the number before a noun, as in "a rose", "an eagle" or "three roses".
pub fn counted(count: Count, noun: Str) -> Text {
  if count > 1 { return "{number_word(count)} {noun}" }
  if noun.get(0) is some('a' | 'e' | 'i' | 'o' | 'u') { "an {noun}" } else { "a {noun}" }
}

// Joins items as in "three, two and one".
pub fn listed(items: [Text]) -> Text {
  if items.size <= 1 { return items.join("") }
  "{items[..items.size - 1].join(", ")} and {items[items.size - 1]}"
}
