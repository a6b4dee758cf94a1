# Notes

## Rules that must always hold
1. A color goes to every band and emblem before it that is still waiting for one, and never
   repaints one that has its color.
2. The numbers in an arrangement add up to the number of emblems.
3. A reference, such as "of the field", means the color that it points back to.
4. Two blazons match when their colors, emblems and placements all agree, and only then.
5. A comparison lists every difference, and nothing that isn't one.
6. The standard wording describes the same shield as the blazon that I typed.
7. No word is skipped. A blazon that can't be understood is refused, and I'm told where and why.
8. A blazon matches itself with an implied place or emblem spelled out.
9. Where counterchanging is worked out, the blazon matches the one that spells those colors out, and
   never the one that swaps them.
10. No shield has a pattern with an odd number of pieces, or with one color twice.
11. Two blazons that give a beast's claws or tongue different colors never match.
12. The color of claws or a tongue never colors a figure that's waiting.

## Other rules
These are the ones that neither SPEC.md nor README.md gives. README.md explains the words.

### Words and counts
- Case, periods, parentheses and the plural of a noun don't matter. Numbers up to twenty-nine can be
  words, and any can be digits.
- A comma makes no difference before the first color of a division or a pattern, before the "and"
  between its colors, before strewn emblems, between "and" or "between" and a place, before or after
  "armed" or "langued", or before an "and" that joins those two.
- A lion is rampant and an eagle displayed, unless the blazon says otherwise. A leopard is a lion
  passant guardant. Several bands are narrow ones, so three chevrons match three chevronels.
- "As many" is the latest count above one. A pattern's stated number of pieces is such a count, even
  after a bare number, but the numbers of rows aren't. "Paly of as many" is refused.
- A bare number is read only between "and" and a place, after emblems that have been given a place.
  So "and in base one", "and as many in base" and "a fess between two roses and one in base" are
  refused. Its emblems need a color like any others. "Three roses, two in chief and one in base" is
  an arrangement instead, and has to add up.

### Colors
- A color that nothing is waiting for is refused, as in "three bezants Or". A divided field needs two
  different colors. Colors aren't judged otherwise, so gold on gold passes.
- "Of the second" is the second different color named, and "of the last" is the latest color, even if
  that was itself a reference. They count both colors of a pattern, those of claws and tongues, and a
  named roundel's, though that colors no waiting figure. They pass over "counterchanged", even where
  it's worked out. "Of the field" ignores strewn emblems, and is refused if the field has two colors.
  After any reference and "and", an ordinal needs no "of the", as in "checky of the field and second".
- A pattern is a name and two colors, whose order matters. It can be the field, but "party" can't come
  before it. Barry, paly, bendy and chevronny have six pieces unless they state a number. Gyronny has
  eight, and can't state fewer than six. Barry, paly and bendy may have one line, before or after the
  number.
- "Counterchanged" can also be written "all counterchanged". A borne figure can be so only on one
  that's patterned or stays counterchanged. Any other, even one over all, needs a divided or patterned
  field. Strewn emblems don't give a field a second color.
- "Armed" and "langued" can come in either order, and on either side of the beast's arrangement or
  place. The beast may be strewn, and an eagle's claws include its beak. Each takes a color or a
  reference, but not a pattern or "counterchanged". They need an "and" between them only to share one,
  as in "armed and langued Azure". An "and" can't come before the first of them, or before a comma.
- Claws or a tongue in the beast's own color are the same as unmentioned ones. So "a lion Or armed Or"
  is "a lion Or", as it is if the lion's color was worked out to be Or.

### Places
- "Semy of" and one kind of emblem, or "semy-de-lis", "crusilly", "billety" or "bezanty", can come only
  straight after the field's colors. These strewn emblems get their color as any others do, and belong
  to the field. They have no number, place or arrangement, so "billety Or in chief, a lion" is refused.
- The main figure comes first after the field. Every later one has to be a chief, a canton or a
  bordure, or say where it goes. Each place holds one kind of figure, in one color. Only a single figure
  can bear another, and it has to be the main one, the one over all, a chief, a canton or a bordure.
- Only the main figure can be "between" others. They can all be on one side if they name their place,
  as in "a fess between a rose in chief". One or two emblems with no place or arrangement, followed by
  "and" and a figure in base, are in chief if they're around a fess, bend, bend sinister or chevron, of
  any width and number. `explain` lists that.
- The commas beside a place decide whether it belongs to the figure before it or the next one. It's the
  earlier figure's, apart from these cases:
  - With a comma only before it, it belongs to a figure that follows directly, and is refused if that
    one can't take it. A named arrangement there is always refused, since it has to follow its emblems.
    If another place follows instead, directly or after "and" or "and,", it's refused as "two places".
  - With a comma on both sides or on neither, it belongs to a figure that follows directly, unless
    that's a chief, a bordure or what a band bears. Before "a canton" or "on a canton" it's refused as
    ambiguous. "Two in chief and one in base" is an arrangement, so a canton can follow that.
  - "Over all" always begins a new clause, so it's refused where a figure's surroundings or load are
    still to come. It isn't a second place, so in "a rose, in base and over all a bend" the rose is in
    base.
- "Within a bordure" means the whole shield. Straight after what a canton bears it's refused as
  ambiguous, unless "all", "and" or a comma comes before "within".

### Arrangements
- Only two or more emblems can be given an arrangement. It takes four to be in cross or in saltire, and
  three to be in orle.
- The usual arrangements are those in src/custom.stet, on any field. Two emblems lie side by side,
  apart from walking lions, which lie one above the other. Where there's no custom, as for five
  emblems, none is assumed, and the blazon only matches one that's silent too.
- Rows match the named arrangement that they draw: 1-1-1 is in pale, 1-2-1 and 1-3-1 are in cross,
  and 2-2 and 2-1-2 are in saltire. No other one matches rows, so three emblems "in chevron" don't
  match "one and two". Nor do like emblems in the two top corners match two "in chief".
- Rows of beasts in chief and in base are joined only if their claws have the same color in both rows,
  or each row's own, and likewise their tongues. So on "Per fess Or and Gules", "three lions
  counterchanged armed Or" match "in chief two lions Gules armed Or, in base a lion Or".

### Differences
- A field's pattern is listed as its division. Its pieces come next, if both fields have a number, and
  then its line, which is plain for a pattern that can't have one. Against an undivided field, the
  division and the colors differ, and the line isn't listed.
- Strewn emblems are listed as a place, straight after the field. If only one shield has them, they're
  shown as in "semy of billets Or vs. nothing".
- Between one figure and several, the count differs, and the arrangement isn't listed.
- A figure's pattern, or "counterchanged", differs as one color. Two counterchanged groups don't differ
  in color just because their fields do, even if each blazon spelled out the colors of its rows.
- Where both figures are beasts, "claws" and then "tongue" are listed after "color", if their colors
  differ. If either has the beast's own color on both shields, "color" stands for it.
- Differences are listed with a group's two rows in chief and in base, or a lone main figure over all,
  if that pairs up more figures with the other shield's. Two such groups in the same place are
  compared whole. A band inside a bordure is never paired with a lone one across a bordure.

### Wording
- The standard wording has no abbreviations, references or named roundels, and gives an arrangement
  only if it's unusual. It always gives the number of a pattern's pieces, and "semy of" in full. Claws
  and then a tongue follow the beast's color, if they differ from it. That color is then named even if
  the figures around the beast share it.
- In plain English, left and right are the viewer's.
