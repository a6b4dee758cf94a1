# blazon

Reads blazons, the descriptions of coats of arms. It fills in what they leave implied, and tells
whether two differently worded ones mean the same shield.

Build it with `stet release -o out/blazon`, and put each blazon in quotes:

    $ out/blazon explain "Azure, on a bend Or three mullets of the field"
    English:  A blue shield with a gold diagonal band bearing three blue stars.
    Standard: Azure, on a bend Or three mullets Azure
    Filled in:
    - three mullets: in bend, the usual arrangement here
    - of the field: Azure

    $ out/blazon standard "Ar. on a chev. betw. 3 roses gu. as many bezants"
    Argent, on a chevron between three roses Gules three roundels Or

    $ out/blazon compare "Gu. three leopards or" "Gules, 3 lions passant guardant in pale gold"
    Same shield: Gules, three lions passant guardant Or

    $ out/blazon compare "Or, a fess between three roses Gules" "Or, a fess Vert between 3 roses 1 and 2 Gules"
    First:  Or, a fess between three roses Gules
    Second: Or, a fess Vert between three roses one and two Gules
    2 differences:
    - main figure, color: Gules (red) vs. Vert (green)
    - around the main figure, arrangement: two and one vs. one and two

    $ out/blazon standard "Barry ar. and az. crusilly gu. a bordure gobony of the first and third"
    Barry of six Argent and Azure semy of crosses crosslet Gules, a bordure compony Argent and Gules

    $ out/blazon standard "Per fess Or and Gules, a lion and a chief counterchanged"
    Per fess Or and Gules, a lion rampant counterchanged, a chief Gules

    $ out/blazon standard "Gu. three leopards in pale or, langued and armed az."
    Gules, three lions passant guardant Or armed and langued Azure

    $ out/blazon standard "Or, five roses Vert, three and one"
    blazon: column 22, at "three and one": these rows add up to 4, but there are 5 emblems

It exits with 1 if the shields differ, with 2 if a blazon or the command line is refused, with 101 if
its output can't be written, and otherwise with 0.

`out/blazon words` lists the vocabulary. A blazon with any other word is refused, so quartered coats,
"proper" and details such as "crowned" can't be read.
NOTES.md has the conventions that it follows. Take care with these:
- Most overlaps aren't compared. Two shields can match although a chief, a canton, a bordure or a
  figure over all lies on top in one and underneath in the other.
- The exception is a shield with just a bordure and a band over all. In "a bordure, over all a bend" the
  bend lies across the bordure, and in "over all a bend, a bordure" it's the main figure, inside it.
  An emblem over all is inside in either order. With any other figure on the field, even a chief or a
  canton, what's over all stays so and the order doesn't matter.
- "A fess between two roses and a heart in base" has both roses in chief. But three or more emblems
  before "and a heart in base" keep their usual arrangement, so one of three roses lies below the
  fess. Write "three roses in chief" if they're all above it.
- Two narrow bands around a fess, a bend or a bend sinister match one in chief and one in base. No
  other bands are joined, so "a chevron between two chevronels" doesn't match its places spelled out,
  and nor does "a fess between four bars". One chevron isn't a chevronel, so "a chevron in chief and a
  chevron in base" doesn't match "two chevrons".
- A figure has one place, so "a fess, in chief and in base a rose" is refused. Name a rose for each.
  With no comma before "in chief", or with one after it, that place is the fess's, and there's one rose.
- Counterchanging is worked out only on a field per fess or per chevron, and only for a chief, a
  canton, or a figure in chief, in a top corner or in base. There, a counterchanged group in two rows
  also matches those rows spelled out in chief and in base. Anything else stays "counterchanged" and
  matches only that, even if naming its colors would draw the same picture. So on "Per pale Or and
  Gules", "a canton counterchanged" doesn't match "a canton Gules".
- Give a lion or an eagle its own color before "armed" or "langued". It can't wait for a later
  figure's, so "a lion armed Azure between three roses Gules" is refused.
- "Two lions in chief and one in base Gules" can't be followed by "armed" or "langued", or by "as many"
  until there's been another count above one. Write "three lions, two in chief and one in base". If
  each row has its own color word or its own name, "armed" is accepted, and reaches only the last row.
  "As many" is accepted only if both rows are named, and then counts just one of them.

## What's proved
The proofs cover blazons that are accepted, once their words have been looked up in the vocabulary.
src/rules.stet defines what the words mean. Reading the field, and each figure's place and
arrangement, is only tested, so the rules below take those as they were read.

Reading a blazon:
- The shield has just as many of each figure, in each color, as the words name, and a band has the
  line that follows its name. Strewn emblems count as one figure. On a field per fess or per chevron,
  counterchanged figures are counted together with like ones in the field's two colors.
- A bare number, as in "and one in base", can only repeat the latest figure's name. The other rules
  treat that name as though it had been typed, but "as many" never means a bare number, or a count
  that came before one.
- Each figure has the first color that's given after it, and never takes one that follows "armed" or
  "langued". The color may be "counterchanged", or a pattern just as its words give it. A named
  roundel has its own color.
- A beast's claws have the color that follows "armed", and its tongue the one that follows "langued",
  where those words come after it and before any other figure. Otherwise they have its own color.
- "Of the field", "of the second", "of the last" and "as many" mean what they point back to. After a
  pattern, "of the last" is just its second color.
- On a field per fess or per chevron, a counterchanged chief, canton, or figure in chief or in a top
  corner gets the field's second color, and one in base its first. Nothing else is worked out.
- No shield can hold a pattern with an odd number of pieces, fewer than four, or one color twice.
- No shield can hold rows that don't add up to the number of emblems, or too few emblems for their
  arrangement. The check on those refuses nothing else.

Putting a shield in its standard form:
- The field stays as it is, and a usual arrangement never replaces a given one.
- Figures move in only the next two ways, and neither recolors claws or a tongue.
- A figure over all goes to the middle, with what it bears, exactly when no other lies under it. A
  bordure lies under only a band that's named after it.
- One row in chief and one in base, of the same emblem and color, become one group. On a field per
  fess or per chevron, so do rows in the colors that counterchanging would give them. They're always
  joined, unless their claws or tongues disagree, their total is too large to hold, or the shield
  already has a main figure with others around it. Of bands, just two narrow ones with the same line
  are joined so, and only around a fess, a bend or a bend sinister, of any width and number.

Comparing two shields in that form:
- They match exactly when they have the same field, and the same figure, line, count, color, claws,
  tongue and arrangement in every place. The comparison's code is 0 if so, and 1 if not. It isn't
  proved that two blazons of the same picture reach the same form, and the limits above give some
  that don't.
- Two arrangements of the same emblems match exactly when they have the same name or draw the same
  rows. NOTES.md lists the rows that a named one draws.
- To pair up the figures, a comparison may undo one of the two moves. That never loses or adds a
  figure, or makes or breaks a match. It recolors only the rows of a counterchanged group, by working
  them out. A pair of bands may also be given an arrangement, to compare it with other figures.
- Once the figures are paired, each difference is found once, under the right place and aspect, and
  nothing else is. NOTES.md says when one difference stands for another too. Pairing the right
  figures is only tested, and a poor pairing lists a figure as missing when it only differs.

## What's only tested
- Looking up the words, abbreviations and numbers, the colors of named roundels, and which band is
  the narrow form of which.
- That a valid blazon is accepted, how its field is read, and which place and arrangement its words
  give each figure. Known shields are worded in many ways, and each wording has to give that shield.
  Single colors and references, and the refusals about them, are also compared with a plain model.
- Which numbers have a name left out, when "in chief" is implied, and which wordings are refused as
  ambiguous or as two places.
- Which figures are lions or eagles, and that "armed" and "langued" are refused after anything else,
  before the beast's own color, twice over, or without one color.
- That two whole blazons with different claws or tongues never match. Reading them and comparing
  their shields are proved separately, as above.
- That a counterchanged figure is refused unless it lies on two colors.
- That a whole blazon whose counterchanging is worked out matches the one that spells those colors
  out, and not the one that swaps them.
- Which arrangement is the usual one, and whether joined rows go to the middle or around it.
- When a comparison undoes a move, and so which figures it pairs up, and that a pair of bands differs
  just as two emblems do.
- That the standard wording reads back as the same shield, for known shields and for generated and
  damaged blazons.
- All that's printed: the wording of each difference, the plain English and the messages. So is the
  code that the program finally exits with.
- That no text crashes it, including blazons as long as a command line allows. Indexes and sums that
  aren't proved safe are checked as it runs.
