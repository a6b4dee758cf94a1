# blazon

Reads blazons, the descriptions of coats of arms. It fills in what they leave implied, and tells
whether two differently worded ones mean the same shield.

Build it with `stet release -o out/blazon`, and put each blazon in quotes:

    $ out/blazon explain "Azure, on a bend Or three mullets of the field"
    English:  A blue shield with a gold diagonal band bearing three blue stars.
    Standard: Azure, on a bend Or three mullets Azure
    Filled in:
    - three mullets: in bend, the usual arrangement here
    - of the field: Azure

    $ out/blazon standard "Ar. on a chev. betw. 3 roses gu. as many bezants"
    Argent, on a chevron between three roses Gules three roundels Or

    $ out/blazon compare "Gu. three leopards or" "Gules, 3 lions passant guardant in pale gold"
    Same shield: Gules, three lions passant guardant Or

    $ out/blazon compare "Or, a fess between three roses Gules" "Or, a fess Vert between 3 roses 1 and 2 Gules"
    First:  Or, a fess between three roses Gules
    Second: Or, a fess Vert between three roses one and two Gules
    2 differences:
    - main figure, color: Gules (red) vs. Vert (green)
    - around the main figure, arrangement: two and one vs. one and two

    $ out/blazon standard "Or, five roses Vert, three and one"
    blazon: column 22, at "three and one": these rows add up to 4, but there are 5 emblems

It exits with 1 if the shields differ, with 2 if a blazon or the command line is refused, and
otherwise with 0.

`out/blazon words` lists the vocabulary. A blazon with any other word is refused, so quartered coats,
patterned fields, "proper", "counterchanged" and details such as "armed and langued" can't be read.
NOTES.md has the conventions that it follows.

## What's proved
- Once two shields have been read, they match exactly when they have the same field, and the same
  figure, line, count, color and arrangement in every place.
- No shield can hold rows that don't add up to the number of emblems, and the check on the sum never
  refuses rows that do.
- Applying a color gives it to every figure that's waiting, and changes nothing else.
- If a blazon is accepted, every figure that was read is put in its place with its color, and none
  overwrites another. Filling in arrangements and joining like placements come after that, and are
  only tested.

## What's only tested
- Reading the words: which figure a word belongs to, what a reference means, the usual arrangements,
  and which placements count as the same. Colors and references are compared with a plain model.
- That the standard wording reads back as the same shield, on generated and damaged blazons.
- How each difference is named, the plain English, the messages and the exit codes.
- That no text crashes it, including blazons as long as a command line allows.
