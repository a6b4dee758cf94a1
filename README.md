# blazon

A blazon is a description of a coat of arms, in the compact language of heralds. For example, "Azure,
on a bend Or three mullets of the field" is a blue shield with a gold diagonal band that bears three
blue stars. Researchers often meet one shield worded in several ways. This command reads blazons,
fills in what they leave implied, and tells you whether two of them mean the same shield.

## Building and using it
With Stet installed, run this in the project's folder to build the program:

    stet release -o out/blazon

To compare two blazons, put each in quotes. You get either the one shield that they both describe,
or a list of their differences.

    $ out/blazon compare "Gu. three leopards or" "Gules, 3 lions passant guardant in pale gold"
    Same shield: Gules, three lions passant guardant Or

    $ out/blazon compare "Or, a fess between three roses Gules" "Or, a fess Vert between 3 roses 1 and 2 Gules"
    First:  Or, a fess between three roses Gules
    Second: Or, a fess Vert between three roses one and two Gules
    2 differences:
    - main figure, color: Gules (red) vs. Vert (green)
    - around the main figure, arrangement: two and one vs. one and two

`explain` puts one blazon into plain English, and lists what it had to fill in.

    $ out/blazon explain "Azure, on a bend Or three mullets of the field"
    English:  A blue shield with a gold diagonal band bearing three blue stars.
    Standard: Azure, on a bend Or three mullets Azure
    Filled in:
    - three mullets: in bend, the usual arrangement here
    - of the field: Azure

`standard` prints just the standard wording, which is the same for all blazons that match.

    $ out/blazon standard "Ar. on a chev. betw. 3 roses gu. as many bezants"
    Argent, on a chevron between three roses Gules three roundels Or

A blazon that can't be understood is refused, with a message that says where and why.

    $ out/blazon standard "Or, five roses Vert, three and one"
    blazon: column 22, at "three and one": these rows add up to 4, but there are 5 emblems

The program exits with 1 if the shields differ, with 2 if a blazon or the command line is refused,
with 101 if its output can't be written, and otherwise with 0.

## Words used here
`out/blazon words` lists the whole vocabulary, with its meanings. This page relies on these words:
- The **field** is the shield's background. It has one color, such as Or (gold), Argent (silver),
  Gules (red), Azure (blue) or the fur Vair, or else two. "Per fess" divides it across the middle,
  "per pale" down the middle, and "per chevron" in an upside-down V.
- A **pattern** alternates two colors, as "barry" does in stripes. The stripes are its **pieces**.
- A **figure** is a band or an emblem. The **main figure** lies in the middle. Others can lie around
  it, and a figure **bears** those that are "on" it, which are its **load**.
- An **emblem** is a picture, such as a rose, a martlet (a bird) or a roundel (a disc). A **named
  roundel**, such as a bezant, always has the same color. **Strewn** emblems are scattered all over
  the field.
- A **band** is a geometric shape. A **fess** is horizontal, a **bend** is diagonal, a **bend
  sinister** slopes the other way, and a **chevron** is an upside-down V. A bar is a **narrow** fess,
  and a chevronel is a narrow chevron. A band's **line** is the shape of its edge, such as wavy.
- Three bands lie at the shield's edge. A **chief** runs along the top, a **canton** is a square in
  the top left corner, and a **bordure** is a border.
- A **place** says where a figure lies. "In chief" is at the top, "in base" is at the bottom, and
  "over all" is on top of the other figures.
- An **arrangement** says how a group of emblems lies. It gives their **rows**, as in "two and one",
  or has a name, such as "in pale" (one above another) or "in saltire" (in an X).
- A **bare number** has no name after it, like the "one" in "two roses in chief and one in base".
- A **reference**, such as "of the field" or "of the same", points back to an earlier color. "As
  many" points back to an earlier count.
- A **counterchanged** figure swaps the two colors that it lies on. If it lies on only one half of
  the field, the program may **work out** that it simply has the other half's color.
- A **beast** is a lion or an eagle. "Armed" gives the color of its claws, and "langued" that of its
  tongue.

## Limits
NOTES.md has the finer conventions that the program follows. These limits are the likeliest to
surprise you.

### In reading a blazon
- A blazon with a word outside the vocabulary is refused, so quartered coats, "proper" and details
  such as "crowned" can't be read.
- "A fess between two roses and a heart in base" has both roses in chief. But three or more emblems
  before "and a heart in base" keep their usual arrangement, so one of three roses lies below the
  fess. Write "three roses in chief" if they're all above it.
- "On a fess between three roses and a heart in base Gules a lion Or" is refused, unless the roses
  say "in chief".
- A figure has one place, so "a fess, in chief and in base a rose" is refused. Name a rose for each.
  With no comma before "in chief", or with one after it, that place is the fess's, and there's one rose.
- A beast needs its own color before "armed" or "langued". It can't wait for a later figure's, so "a
  lion armed Azure between three roses Gules" is refused.
- "Armed" and "langued" are refused as ambiguous after a bare number whose row shares a color word
  with the row before, as in "two lions in chief and one in base Gules". Write "three lions, two in
  chief and one in base". If each row has its own color word or its own name, they're accepted, and
  reach only the last row.
- "As many" is refused as ambiguous anywhere after a bare number, until there's been a count above one
  that isn't bare. If both rows are named it's accepted, and counts just one of them.
- "Of the same" after a pattern or "counterchanged" is one color, the last that was given. So in "a
  fess checky Or and Gules, a chief of the same", the chief is plain Gules.
- A counterchanged canton takes no notice of a chief. In "Per fess Or and Gules, a chief Gules, a
  canton counterchanged", the canton is red on a red chief.

### In deciding whether two shields match
- Most overlaps aren't compared. Two shields can match although a chief, a canton, a bordure or a
  figure over all lies on top in one and underneath in the other, so those can be named in any order.
- The exception is a shield with just a bordure and a band over all. In "a bordure, over all a bend" the
  bend lies across the bordure, and in "over all a bend, a bordure" it's the main figure, inside it.
  An emblem over all is inside in either order. With any other figure on the field, even a chief or a
  canton, what's over all stays so and the order doesn't matter. Strewn emblems don't count as
  another figure, and nor does what the bordure bears.
- Two narrow bands around a fess, a bend or a bend sinister are called a pair, and match one in chief
  and one in base. No other bands do, so "a chevron between two chevronels" doesn't match its places
  spelled out, and nor does "a fess between four bars". One chevron isn't a chevronel, so "a chevron
  in chief and a chevron in base" doesn't match "two chevrons".
- Counterchanging is worked out only on a field per fess or per chevron, and only for a chief, a
  canton, or a figure in chief, in a top corner or in base. There, a counterchanged group in two rows
  also matches those rows spelled out in chief and in base. Anything else stays "counterchanged" and
  matches only that, even if naming its colors would draw the same picture. So on "Per pale Or and
  Gules", "a canton counterchanged" doesn't match "a canton Gules".
- "Vair" doesn't match "Vairy Argent and Azure", though to a herald they're the same.

### In listing the differences
In these cases the verdict is right, but the list can mislead.
- Four roses "in saltire" against five lists an arrangement as well as the count.
- The pairing of figures is poor for "six martlets" against "a bend between six martlets". The
  martlets are compared with the bend, and the other six are listed as extra.
- It's also poor for "three lions Or" against "three lions Or armed Azure, in base a lion Or". The lion
  in base is paired with one of the three, so the rest are listed as missing, and not as differing in
  their claws.
- Two rows in chief and in base that differ from each other, as in color, aren't paired with a group
  of another emblem. The group and each row are listed as missing from the other shield.

## What's proved
Stet's compiler proves the rules below for every blazon that's accepted, once its words have been
looked up in the vocabulary. src/rules.stet defines what the words mean. Reading the field, and each
figure's place and arrangement, is only tested, so these rules take those as they were read.

### Reading a blazon
- The shield has just as many of each figure, in each color, as the words name, and a band has the
  line that follows its name. Strewn emblems count as one figure. On a field per fess or per chevron,
  counterchanged figures are counted together with like ones in the field's two colors.
- A bare number, as in "and one in base", can only repeat the latest figure's name. The other rules
  treat that name as though it had been typed, but "as many" never means a bare number, or a count
  that came before one.
- Each figure has the first color that's given after it, and never takes one that follows "armed" or
  "langued". The color may be "counterchanged", or a pattern just as its words give it. A named
  roundel has its own color.
- A beast's claws have the color that follows "armed", and its tongue the one that follows "langued",
  where those words come after it and before any other figure. Otherwise they have its own color.
- "Of the field", "of the second", "of the last" and "as many" mean what they point back to. After a
  pattern, "of the last" is just its second color.
- On a field per fess or per chevron, a counterchanged chief, canton, or figure in chief or in a top
  corner gets the field's second color, and one in base its first. Nothing else is worked out.
- No shield can hold a pattern with an odd number of pieces, fewer than four, or one color twice.
- No shield can hold rows that don't add up to the number of emblems, or too few emblems for their
  arrangement. The check on those refuses nothing else.

### Putting a shield in its standard form
- The field stays as it is, and a usual arrangement never replaces a given one.
- Figures move in only the next two ways, and neither recolors claws or a tongue.
- A figure over all goes to the middle, with what it bears, exactly when no other lies under it. A
  bordure lies under only a band that's named after it.
- One row in chief and one in base, of the same emblem and color, become one group. On a field per
  fess or per chevron, so do rows in the colors that counterchanging would give them. They're always
  joined, unless their claws or tongues disagree, their total is too large to hold, or the shield
  already has a main figure with others around it. Of bands, just two narrow ones with the same line
  are joined so, and only around a fess, a bend or a bend sinister, of any width and number.

### Comparing two shields in that form
- They match exactly when they have the same field, and the same figure, line, count, color, claws,
  tongue and arrangement in every place. The comparison's code is 0 if so, and 1 if not. It isn't
  proved that two blazons of the same picture reach the same form, and the limits above give some
  that don't.
- Two arrangements of the same emblems match exactly when they have the same name or draw the same
  rows. NOTES.md lists the rows that a named one draws.
- To pair up the figures, a comparison may undo one of the two moves. That never loses or adds a
  figure, or makes or breaks a match. It recolors only the rows of a counterchanged group, by working
  them out.
- Emblems are compared in the arrangement that they have, unless their group is split into its two
  rows. Only a pair of bands gains an arrangement, which is "in pale". Bands never differ from other
  bands in arrangement.
- Once the figures are paired, each difference is found once, under the right place and aspect, and
  nothing else is. NOTES.md says when one difference stands for another too. Pairing the right
  figures is only tested, and a poor pairing lists a figure as missing when it only differs.

## What's only tested
Tests try examples and generated blazons, so they could miss a case. They check that:
- Words, abbreviations and numbers are looked up correctly, as are the colors of named roundels and
  the narrow form of each band.
- A valid blazon is accepted, with the field, places and arrangements that its words give. Known
  shields are worded in many ways, and each wording has to give that shield. Single colors and
  references, and the refusals about them, are also compared with a plain model.
- Bare numbers are recognized, "in chief" is implied where it should be, and the right wordings are
  refused as ambiguous or as two places.
- Just the lions and eagles are beasts, and "armed" and "langued" are refused after anything else,
  before the beast's own color, twice over, or without one color.
- Two whole blazons with different claws or tongues never match. Reading them and comparing their
  shields are proved separately, as above.
- A counterchanged figure is refused unless it lies on two colors.
- A whole blazon whose counterchanging is worked out matches the one that spells those colors out,
  and not the one that swaps them.
- The usual arrangements are the right ones, and joined rows go to the middle or around it as they
  should.
- A comparison pairs up the right figures, apart from the limits above, and a pair of bands differs
  just as two emblems do.
- The standard wording reads back as the same shield, for known shields and for generated and
  damaged blazons.
- Each difference, the plain English and the messages are worded correctly, and the program finally
  exits with the right code.
- No text crashes the program, including blazons as long as a command line allows. Indexes and sums
  that aren't proved safe are checked as it runs.

To run all the checks, use `stet prove --thorough` and then `stet test --thorough --scripts`.
