# Reviews

## 2027-01-07, after "armed and langued"
I found two bugs, both in `compare` and neither peculiar to the new words. Neither makes different
shields match.

I tried these on the built program:
- The 24 given cases, which pass, and about 130 by hand: "armed" and "langued" beside places, rows,
  references, patterns, strewing and counterchanging, the refusals, the gaps that README.md and
  NOTES.md name, and the largest counts.
- 15,000 generated pairs of shields, mostly with beasts and in varied wordings, against a separate
  model. Every verdict agreed (5,236 were matches), and swapping a pair only swapped its differences.
- 15,000 of those blazons with up to two words dropped or added. None crashed, and the 5,646 that
  were accepted matched their standard wording.
- Blazons of about 120 KB, which each took under 0.1 s.

### Bugs
1. **Two bands around a fess don't match themselves with their places spelled out.**

       blazon compare "Or, a fess between two chevronels Gules" \
         "Or, a fess between a chevronel in chief and a chevronel in base Gules"

   It should say "Same shield" and exit with 0. One chevronel lies above the fess and one below in
   both, and a blazon matches itself with an implied place spelled out (NOTES.md, rules 4 and 8).
   It does with roses for the chevronels. Here, and with two bars, it exits with 1 and lists:

       - around the main figure: two chevronels Gules vs. nothing
       - in chief: nothing vs. a chevronel Gules
       - in base: nothing vs. a chevronel Gules

2. **A comparison says that a shield has no main figure when it has, and leaves out how it differs.**

       blazon compare "Gules, three lions Or" "Gules, three lions Or armed Azure, in base a lion Or"

   It should list "main figure, claws: Or (gold) vs. Azure (blue)" and the extra lion in base, as it
   does if that's a rose. See rule 5, and NOTES.md has a group listed by rows if that "pairs up more
   figures", while here that pairs up one lion in place of three. It never mentions the claws as a
   difference, and lists:

       - main figure: nothing vs. three lions rampant Or armed Azure
       - in chief: two lions rampant Or vs. nothing

   A difference in color goes the same way in "Or, a fess between three roses Gules" against "Or, a
   fess Gules between three roses Vert, in base a rose Gules". The exit code is right.

### For the owner to decide
These follow NOTES.md or a test, but could mislead a user. The first two are its open questions.
- **The claws' color paints all that's waiting.** "Or, a lion armed Azure within a bordure Gules" is
  an all-blue lion, where a herald would read a red one with blue claws. So it's the "Same shield" as
  that blazon with "langued" for "armed", and only `explain` says why. "Gules, three lions passant
  guardant armed and langued Azure in pale Or" is refused, as nothing is waiting for "Or".
- **"Armed" after a bare number reaches only the last row.** "Or, two lions in chief and one in base
  Gules armed Azure" doesn't match "Or, three lions Gules armed Azure", though "Gules" reaches all three.
- **"Of the same" after a pattern or "counterchanged" is one color.** "Azure, a lion barry Argent and
  Gules armed of the same" has red claws, and doesn't match that lion without "armed". In "Azure, a
  fess checky Or and Gules, a chief of the same", the chief is plain Gules.
- **A group is compared row by row only with the same emblem.** "Or, in chief two lions Gules, in
  base a lion Gules" against "Or, in chief two eagles Gules armed Azure, in base an eagle Gules" lists
  "in chief: nothing vs. two eagles…", though the first blazon puts two lions there.
- **A counterchanged canton takes no notice of a chief.** In "Per fess Or and Gules, a chief Gules, a
  canton counterchanged", the canton is red on a red chief.
