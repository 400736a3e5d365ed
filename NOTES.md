# Notes

## Open questions
- **How equal is "about the same amount of dosa"?** We take it that the largest share is at most 10% more ink than the smallest. Names and dishes don't count.
- **Is lace that isn't part of the spiral still dosa?** We take it that it is. The lace is a frilled edge and small separate rings, and the rings even out the shares. Of six guests, those in the corners get only about half as much of the spiral itself as the host does. Frilling the line enough to make that up looked like noodles, and hid the ripples. So that the spiral really reaches everyone, at least a tenth of each share has to be the line.
- **May the dosa hang over the table's edge?** We take it that it may not, so that the placemats together show all of it. For a large party that makes it squarish.
- **Should a run clear away the placemats of an earlier one?** We take it that it shouldn't remove anything. But a smaller party, a changed name or a save that fails part way leaves sheets of two dosas in one folder, and they don't join up. It could instead remove the old ones, or refuse a folder that isn't empty.
- **Is it better to refuse, or to bend a rule?** We refuse. A lone "Meera Krishnan" on A5 with the usual nib gets no dosa, and nor do some parties on square paper that's under about 100 nibs wide. It could instead shrink the names or the plate, or allow less equal shares.
- **Does a sharp bend need room for the nib, as two turns do?** We take it that it doesn't. With a very fat nib, the two sides of one frill or bump can just touch near its tip.
- **Should ink that runs over a join be drawn on the next sheet too?** We take it that only the pen's middle counts. So where the line skims a join, it loses up to half its width.

## Rules that must always hold
1. The spiral is one unbroken line, which starts in the middle of the plate and winds outward around it, through twelve quarters (about three turns) or more. Where it leaves a placemat, it enters the next at the very same spot.
2. The line never crosses itself, and there's at least half a nib of bare paper between its turns, and around each ring of the lace.
3. Nobody gets over a tenth more dosa than anybody else, and the spiral itself reaches every guest.
4. The plate shows, on the first guest's sheet, and it's comically small: the dosa is at least five plates wide.
5. The batter never runs through a name, a tumbler or a bowl.
6. Every guest gets one SVG, at the paper's true size, with their own name, a tumbler and a bowl, and with nothing drawn off the page.
7. Each bowl stands in the line's way. One turn eases around its far side, and at least one later turn passes behind it, to remember the bump.

## Other rules
- The program chooses the layout: rows of sheets, as near to a compact rectangle as it can. It falls back on another shape if no fair dosa fits, so it may change with the seed, the names or the nib.
- A lone guest gets the whole dosa on one sheet.
- From about nine guests, some sheets have no free edge. Their names and tumblers stand tilted inside the dosa, and the line goes around them.
- Names are drawn in capitals. A long one shrinks, then wraps, and then is hyphenated. One that needs more than three lines is refused, and so is one that has only spaces or invisible characters.
- A name that's left to a font is stretched or squeezed to a width that's usual for its script, so that it keeps to its place in any font.
- Two guests may have the same name. A file's name keeps only the ASCII letters and digits of theirs.
- The same command always gives the same files.
- Files of the same name are replaced. Others in the folder are left alone, even those from an earlier, larger party.
- Paper is rounded to a tenth of a millimeter, and each edge is from 1 mm to 100 m. Very long, narrow paper is refused only once it has been tried, which takes minutes if it's a million nibs long. A nib is from 0.1 to 1000 mm.
- A nib finer than about 1/200 of the paper's short edge is spaced as if it were that wide.
