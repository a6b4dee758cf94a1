# Notes

## Rules that must always hold
1. A color goes to every band and emblem before it that is still waiting for one, and never
   repaints one that has its color.
2. The numbers in an arrangement add up to the number of emblems.
3. A reference, such as "of the field", means the color that it points back to.
4. Two blazons match when their colors, emblems and placements all agree, and only then.
5. A comparison lists every difference, and nothing that isn't one.
6. The standard wording describes the same shield as the blazon that I typed.
7. No word is skipped. A blazon that can't be understood is refused, and I'm told where and why.
8. A blazon matches itself with an implied place or emblem spelled out.
9. Where counterchanging is worked out, the blazon matches the one that spells those colors out, and
   never the one that swaps them.
10. No shield has a pattern with an odd number of pieces, or with one color twice.
11. Two blazons that give a beast's claws or tongue different colors never match.
12. The color of claws or a tongue never colors a figure that's waiting.

## Other rules
- "Of the second" is the second different color named. "Of the last" is the latest color, even if
  that was itself a reference. "Of the field" is refused if the field is divided or patterned, and
  ignores strewn emblems. Both colors of a pattern count. References pass over "counterchanged", even
  where it's worked out.
- A named roundel names a color for references, so in "Gules, a plate, a chief of the second" the
  chief is Argent. It doesn't color the figures that are waiting.
- "As many" is the latest count of figures above one, or stated number of a pattern's pieces. The
  numbers of rows don't count. It can't number a pattern's pieces, so "paly of as many" is refused.
- A color that nothing is waiting for is refused, as in "three bezants Or".
- A divided field needs two different colors. Colors aren't judged otherwise, so gold on gold passes.
- A pattern is a name and two different colors, whose order matters. It can be the field, or stand as
  a color for every waiting figure. "Party" can't come before it.
- Barry, paly, bendy, chevronny and gyronny may number their pieces. The number is even and at least
  four, and is six if it isn't stated. For gyronny it's at least six, and usually eight.
- Barry, paly and bendy may have one line, before or after the number.
- After any reference and "and", an ordinal needs no "of the", as in "checky of the field and second".
- "Semy of" and one kind of emblem can come only straight after the field's colors, with or without a
  comma. So can "semy-de-lis", "crusilly", "billety" and "bezanty".
- Strewn emblems get their color as any others do, and are part of the field, so the main figure can
  follow. They have no number, place or arrangement, so "billety Or in chief, a lion" is refused.
- "Counterchanged" or "all counterchanged" stands as a color for every waiting figure. One that's
  borne has to lie on a figure that's patterned or stays counterchanged. Any other, even one over
  all, needs a divided or patterned field. Strewn emblems don't give a field a second color.
- On a field per fess or per chevron, a counterchanged chief, canton, or figure in chief or in a top
  corner gets the field's second color, and one in base its first. Anything else stays counterchanged.
- A beast is any lion or eagle, even a strewn one. "Armed" colors its claws, which include an eagle's
  beak, and "langued" its tongue. Each is followed by one color, or they share one, as in "armed and
  langued Azure". Either can come first.
- A part's color may be a reference, and counts for later ones. It can't be a pattern or
  "counterchanged".
- "Armed" and "langued" describe only the latest figure, and can come on either side of its
  arrangement or place. They're refused after anything but a beast that already has its own color,
  and so is a part that's named twice.
- A comma makes no difference before or after "armed" or "langued", or before an "and" that joins them.
  They need that "and" only to share a color. It can't come before the first of them, or before a comma.
- A part that isn't mentioned has the beast's own color, even a pattern or "counterchanged". So "a lion
  Or armed Or" is "a lion Or", as it is if the lion's color was worked out to be Or.
- The main figure comes first. Every later one has to be a chief, a canton or a bordure, or say
  where it goes. Each place holds one kind of figure, in one color.
- Only the main figure can be "between" others. Only a single figure can bear another, and it has to
  be the main one, the one over all, a chief, a canton or a bordure.
- A figure can lie "between" others that are all on one side, if they name their place. So "a fess
  between a rose in chief" is a fess with a rose in chief.
- In "a fess between two roses and a heart in base", the roses read as though they said "in chief",
  and `explain` lists that. This takes a fess, bend, bend sinister or chevron, of any width and
  number, then one or two emblems with no place or arrangement, then "and" and a figure in base.
- A place or a named arrangement between a comma and a figure belongs to that figure. It's refused if
  that figure can't take it, and an arrangement always is, since it has to follow its emblems.
- Any other place that's directly followed by a figure, or set off by two commas, belongs to the next
  figure too, unless that's a chief, a canton, a bordure or what a band bears. Otherwise it belongs
  to the one before it.
- A place with a comma before it and none straight after it is refused as "two places" if another
  follows, directly or after "and". A comma after that "and" makes no difference. "Over all" isn't a
  second place, so in "a rose, in base and over all a bend" the rose is in base.
- A place between a figure and "a canton" or "on a canton" is refused as ambiguous, if it has a
  comma on neither side or on both. "Two in chief and one in base" is an arrangement and not a place,
  so a canton can follow it directly.
- "Within a bordure" means the whole shield. Straight after what a canton bears it's refused as
  ambiguous, unless "all", "and" or a comma comes before "within".
- "Over all" always begins a new clause, so it's refused where a figure's surroundings or load are
  still to come.
- After emblems that have been given a place, "and" with a bare number and then a place repeats their
  name, as in "two roses in chief and one in base". The new emblems need a color like any others.
  "Three roses, two in chief and one in base" is an arrangement, and has to add up.
- "Armed" and "langued" are refused as ambiguous on a bare number's beasts, if the row before got its
  color from the same word. So is "as many" anywhere after a bare number, unless a count above one
  that isn't bare comes between them. A pattern's stated number of pieces is such a count.
- A bare number is read in no other wording. So "and in base one", "and as many in base" and "a fess
  between two roses and one in base" are refused.
- Only two or more emblems can have an arrangement. It takes four to be in cross or in saltire, and
  three to be in orle.
- The usual arrangements are those in src/custom.stet, on a divided field too. Two emblems lie side
  by side, apart from walking lions, which lie one above the other. Where there's no custom, as for
  five emblems, none is assumed, and the blazon only matches one that's silent too.
- Rows match the named arrangement that they draw: 1-1-1 is in pale, 1-2-1 and 1-3-1 are in cross,
  and 2-2 and 2-1-2 are in saltire. No other one matches rows, so three emblems "in chevron" don't
  match "one and two".
- One row in chief and one row in base, of the same emblem and color, match one group in two rows.
  On a field per fess or per chevron, so do a row in chief of the second color and a row in base of
  the first, and that group is counterchanged.
- Around a fess, bend or bend sinister, of any width and number, two narrow bands lie one in chief and
  one in base. They match and differ as two emblems there do, and their lines have to agree too. Bands
  are joined nowhere else, and never differ from other bands in arrangement.
- Rows of beasts match one group only if each part has the same color in both rows, or each row's own.
  So on "Per fess Or and Gules", "three lions counterchanged armed Or" match "in chief two lions Gules
  armed Or, in base a lion Or".
- Like emblems in the two top corners don't match two "in chief".
- A figure "over all" with only the field under it, strewn or not, is the main figure. A bordure, with
  whatever it bears, lies under only a band over all that's named after it.
- Apart from that, how a chief, a canton, a bordure and a figure over all overlap isn't compared, so
  their clauses can come in any order.
- Several bands are narrow ones, so three chevrons match three chevronels. One chevron doesn't match
  one chevronel.
- A lion is rampant and an eagle displayed, unless the blazon says otherwise. A leopard is a lion
  passant guardant.
- A comma makes no difference before the first color of a division or a pattern, before the "and"
  between its colors, or between "and" or "between" and a place.
- Case, periods, parentheses and the plural of a noun don't matter. Numbers up to twenty-nine can be
  words, and any can be digits.
- The standard wording has no abbreviations, references or named roundels, and gives an arrangement
  only if it's unusual. It always gives the number of a pattern's pieces, and "semy of" in full.
- The standard wording gives the parts that aren't of a beast's own color straight after that color,
  claws first. Such a beast's color is named even if the figures around it share it.
- Between a divided field and an undivided one, the division and the colors differ, and the line isn't
  listed. Between one figure and several, the count differs, and the arrangement isn't listed.
- A field's pattern is listed as its division. Its pieces come next, if both fields have a number, and
  then its line, which is plain for a pattern that can't have one. A figure's pattern, or
  "counterchanged", differs as one color.
- Two counterchanged groups don't differ in color just because their fields do, even if each blazon
  spelled out the colors of its rows.
- Where both figures are beasts, "claws" and then "tongue" are listed after "color", if their colors
  differ. If that part has the beast's own color on both shields, "color" stands for it.
- Strewn emblems are listed as a place, straight after the field. If only one shield has them, they're
  shown as in "semy of billets Or vs. nothing".
- Differences are listed with a group's two rows in chief and in base, or a lone main figure over all,
  if that pairs up more figures with the other shield's. Two such groups in the same place are
  compared whole. A band inside a bordure is never paired with a lone one across a bordure.
- In plain English, left and right are the viewer's.
