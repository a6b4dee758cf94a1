// The colors and shapes that a blazon can name. In each table, `term` is the standard wording and
// `synonyms` has the other accepted ones, with commas between them.

pub table Color | term: Str | synonyms: Str = "" {
  gold          | "Or"      | "gold"
  silver        | "Argent"  | "silver"
  red           | "Gules"
  blue          | "Azure"
  green         | "Vert"
  black         | "Sable"
  purple        | "Purpure"
  ermine        | "Ermine"
  vair          | "Vair"
}

// The ways to divide the field, which is the shield's background, between two colors.
pub table Division  | term: Str   | synonyms: Str = "" {
  per_pale          | "Per pale"
  per_fess          | "Per fess"  | "per fesse"
  per_bend          | "Per bend"
  per_bend_sinister | "Per bend sinister"
  per_chevron       | "Per chevron"
  per_saltire       | "Per saltire"
  quarterly         | "Quarterly" | "per cross"
}

// The shape of a dividing line, or of a band's edge. It's straight if the blazon names none.
pub table Line | term: Str   | synonyms: Str = "" {
  wavy         | "wavy"      | "undy"
  indented     | "indented"
  engrailed    | "engrailed"
  invected     | "invected"
  embattled    | "embattled" | "crenelly"
}
