# Notes

## Rules that must always hold
1. A color goes to every band and emblem before it that is still waiting for one, and never
   repaints one that has its color.
2. The numbers in an arrangement add up to the number of emblems.
3. A reference, such as "of the field", means the color that it points back to.
4. Two blazons match when their colors, emblems and placements all agree, and only then.
5. A comparison lists every difference, and nothing that isn't one.
6. The standard wording describes the same shield as the blazon that I typed.
7. No word is skipped. A blazon that can't be understood is refused, and I'm told where and why.
