# Notes

## Open questions
- **How equal is "about the same amount of dosa"?** We take it that the largest share of the spiral is at most 10% longer than the smallest. Names and dishes don't count as dosa.
- **May the dosa hang over the table's edge?** We take it that it may not, so that the placemats together show all of it.

## Rules that must always hold
1. The dosa is one unbroken line. Where it leaves a placemat, it enters the next at the very same spot.
2. The line never crosses itself, and there's bare paper between its turns, even with the fat nib.
3. Nobody gets over a tenth more dosa than anybody else.
4. The plate shows, and it's comically small: the dosa is at least five plates wide.
5. The line never runs through a name, a tumbler or a bowl.
6. Every guest gets one SVG, at the paper's true size, with their own name, a tumbler and a bowl, and with nothing drawn off the page.
