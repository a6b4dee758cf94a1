# Reviews

## 2027-01-07, after "armed and langued"
I found two bugs, both in `compare` and neither peculiar to the new words. Neither makes different
shields match.

I tried these on the built program:
- The 24 given cases, which pass, and about 130 by hand: "armed" and "langued" beside places, rows,
  references, patterns, strewing and counterchanging, the refusals, the gaps that README.md and
  NOTES.md name, and the largest counts.
- 15,000 generated pairs of shields, mostly with beasts and in varied wordings, against a separate
  model. Every verdict agreed (5,236 were matches), and swapping a pair only swapped its differences.
- 15,000 of those blazons with up to two words dropped or added. None crashed, and the 5,646 that
  were accepted matched their standard wording.
- Blazons of about 120 KB, which each took under 0.1 s.

### Bugs
1. **Two bands around a fess don't match themselves with their places spelled out.**

       blazon compare "Or, a fess between two chevronels Gules" \
         "Or, a fess between a chevronel in chief and a chevronel in base Gules"

   It should say "Same shield" and exit with 0. One chevronel lies above the fess and one below in
   both, and a blazon matches itself with an implied place spelled out (NOTES.md, rules 4 and 8).
   It does with roses for the chevronels. Here, and with two bars, it exits with 1 and lists:

       - around the main figure: two chevronels Gules vs. nothing
       - in chief: nothing vs. a chevronel Gules
       - in base: nothing vs. a chevronel Gules

2. **A comparison says that a shield has no main figure when it has, and leaves out how it differs.**

       blazon compare "Gules, three lions Or" "Gules, three lions Or armed Azure, in base a lion Or"

   It should list "main figure, claws: Or (gold) vs. Azure (blue)" and the extra lion in base, as it
   does if that's a rose. See rule 5, and NOTES.md has a group listed by rows if that "pairs up more
   figures", while here that pairs up one lion in place of three. It never mentions the claws as a
   difference, and lists:

       - main figure: nothing vs. three lions rampant Or armed Azure
       - in chief: two lions rampant Or vs. nothing

   A difference in color goes the same way in "Or, a fess between three roses Gules" against "Or, a
   fess Gules between three roses Vert, in base a rose Gules". The exit code is right.

### For the owner to decide
These follow NOTES.md or a test, but could mislead a user. The first two are its open questions.
- **The claws' color paints all that's waiting.** "Or, a lion armed Azure within a bordure Gules" is
  an all-blue lion, where a herald would read a red one with blue claws. So it's the "Same shield" as
  that blazon with "langued" for "armed", and only `explain` says why. "Gules, three lions passant
  guardant armed and langued Azure in pale Or" is refused, as nothing is waiting for "Or".
- **"Armed" after a bare number reaches only the last row.** "Or, two lions in chief and one in base
  Gules armed Azure" doesn't match "Or, three lions Gules armed Azure", though "Gules" reaches all three.
- **"Of the same" after a pattern or "counterchanged" is one color.** "Azure, a lion barry Argent and
  Gules armed of the same" has red claws, and doesn't match that lion without "armed". In "Azure, a
  fess checky Or and Gules, a chief of the same", the chief is plain Gules.
- **A group is compared row by row only with the same emblem.** "Or, in chief two lions Gules, in
  base a lion Gules" against "Or, in chief two eagles Gules armed Azure, in base an eagle Gules" lists
  "in chief: nothing vs. two eagles…", though the first blazon puts two lions there.
- **A counterchanged canton takes no notice of a chief.** In "Per fess Or and Gules, a chief Gules, a
  canton counterchanged", the canton is red on a red chief.

## 2027-01-07, a second look
I found three more bugs, none to do with "armed" or "langued". The first misreads a blazon without
warning. The two above are still open, since no code has changed.

I looked mostly at places, "over all", the plain English and the command line, on the built program:
- About 90 cases by hand, including pasted line breaks, bytes that aren't UTF-8 and a full disk.
- 20,000 generated blazons with bands, loads, places, patterns and strewing. None crashed. Each of the
  11,180 that were accepted matched its standard wording, and read the same in capitals with periods
  and odd spaces. No two different shields among them got the same plain English.
- Those blazons, and 5,000 pairs of them, against the program as it was before "armed and langued".
  Every answer was the same, as the ticket asks.
- 10,162 accepted pairs that differ in one color word. None matched, and each listed only colors.
- All 177,155 runs of up to five phrases, from a set of eleven, after "Or, a fess Gules". None crashed.
  I read the ones that move the fess, which shows bug 1.

### Bugs
1. **The first of two places before an emblem moves the main figure.**

       blazon explain "Or, a fess Gules, in chief and in base a rose Azure"

   This is a fess in the middle, with a rose above it and a rose below. It should be read so, or else
   refused (NOTES.md, rule 7, and a place "between a comma and a figure belongs to that figure"). It
   exits with 0, having moved the fess and lost a rose, and lists nothing as filled in:

       English:  A gold shield. At the top is a red horizontal band. At the bottom is a blue rose.
       Standard: Or, in chief a fess Gules, in base a rose Azure

   So `compare` calls it the "Same shield" as that standard wording, and finds three differences from
   "Or, a fess Gules between two roses Azure". Likewise, "Or, a lion Gules, in dexter chief and in
   sinister chief a mullet Azure" puts the lion in a corner. NOTES.md's fallback, "otherwise it
   belongs to the one before it", can be read to allow this, but no herald would mean it.

2. **A bordure keeps a lone figure "over all" from being the main figure.**

       blazon compare "Barry Or and Azure, over all a lion Gules, all within a bordure Sable" \
         "Barry Or and Azure, a lion Gules, all within a bordure Sable"

   It should say "Same shield" and exit with 0, as it does without the bordures. The lion is inside
   the bordure, and by NOTES.md a figure over all "with only the field under it" is the main figure.
   How it overlaps a bordure isn't compared anyway. It exits with 1 and lists:

       - main figure: nothing vs. a lion rampant Gules
       - over all: a lion rampant Gules vs. nothing

   A test has "a chief Gules, over all a bend Vert" differ from "a bend Vert, a chief Gules" on
   purpose, but there the chief does lie under the bend.

3. **Two groups that are both "in saltire" are said to differ in arrangement.**

       blazon compare "Or, four roses in saltire Gules" "Or, five roses in saltire Gules"

   It should list just the count (rule 5), as it does if both say "in cross". It also lists:

       - main figure, arrangement: two and two vs. in saltire

   So does "Or, on a saltire Gules four bezants" against five. The exit code is right.

### For the owner to decide
These follow NOTES.md or a gap that README.md names, but could mislead a user.
- **"As many" after a bare number counts one row.** "Or, a fess between two roses in chief and one in
  base Gules, on a chief Azure as many bezants" has two bezants. Its standard wording then says "three
  roses" and "two roundels". With "three roses, two in chief and one in base" it has three bezants.
- **"Vair" doesn't match "Vairy Argent and Azure"**, though to a herald that's what vair is.
- **"On" makes three emblems and a figure in base unreadable.** "Or, on a fess between three roses and
  a heart in base Gules a lion Or" is refused at "and", with "expected a band or an emblem". It's
  accepted with two roses, or without "on" and the lion.
- **An added band can be listed as a changed figure.** "Or, six martlets Gules" against "Or, a bend
  between six martlets Gules" lists "martlet vs. bend", "six vs. one" and six martlets that the first
  lacks. "Or, three roses Gules" against "Or, a chevron between three roses Gules" lists just the chevron.
