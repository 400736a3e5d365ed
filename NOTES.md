# Notes

## Open questions
None.

## Rules that must always hold
In these, the nib is the widest of `--nib` and the pens in `--pens`.

1. The spiral is one unbroken line, which starts in the middle of the plate and winds outward around it, through twelve quarters (about three turns) or more. Where it leaves a placemat, it enters the next at the very same spot.
2. The line never crosses itself, and there's at least half a nib of bare paper between its turns, and around each ring of the lace.
3. Nobody gets over a tenth more dosa than anybody else, and the spiral itself reaches every guest. A share is measured in ink, as a length of line, whatever the pens' widths. The rings of the lace count, names and dishes don't, and at least a tenth of each share is the line.
4. The plate shows, on the first guest's sheet, and it's comically small: the dosa is at least five plates wide.
5. The batter never runs through a name, a tumbler or a bowl.
6. Every guest gets one SVG, at the paper's true size, with their own name, a tumbler and a bowl, and with nothing drawn off the page.
7. Each bowl stands in the line's way. One turn eases around its far side, and at least one later turn passes behind it, to remember the bump.
8. The dosa stays on the sheets, so the placemats together show all of it. For a large party that makes it squarish.
9. Once inked with the nib, every ring of the lace has a round spot of bare paper inside it, at least a quarter of a nib across.
10. After a run that succeeds, every placemat in the folder is from that run. A run that's refused for leftovers changes nothing, and no run removes anything.
11. With `--table`, every mat lies wholly on the table, in the place that `--plan` gives, whatever the seed, the names, the nib and the pens.
12. With `--table`, everyone can sit. Their name and tumbler are upright for them, and no mat lies between theirs and their edge of the table.
13. `--plan` makes no dosa, and neither looks at nor changes the folder.
14. In every saved file, each pen's layer has the width that `--pens` gives that pen, or else that of `--nib`.
15. Naming pens that are as fine as `--nib`, or finer, changes only those layers' widths, even if all six are named.
16. Every bowl's outline ends exactly where it began.
17. Every name reads in its own direction, which is that of its first letter, with all its letters and marks in order. That goes for each of its lines, in the guest's file and in `table.svg`.

## Other rules
- Without `--table`, the program chooses the layout: rows of sheets, as near to a compact rectangle as it can. It falls back on another shape if no fair dosa fits, so it may change with the seed, the names or the nib.
- With `--table`, up to twelve guests with names of up to eight letters have to get a dosa on A4, letter and A3 with the usual nib, whenever the layout fits. If landscape rows fit the table but no fair dosa fits them, it refuses, and doesn't try portrait rows.
- With `--table`, the dosa is as long as it has to be to feed the ends of the rows, and narrows to reach the head. `table.svg` has a margin of one `--nib` around the tabletop.
- A table that's too small is reported ahead of a name that's too long. A lone guest has just one layout, so just one size is given.
- It refuses rather than bend a rule. A lone "Meera Krishnan" on A5 with the usual nib gets no dosa, and nor do some parties on square paper that's under about 100 nibs wide.
- The two sides of one sharp bend may touch. With a very fat nib, that can happen near the tip of a frill or a bump.
- Only the pen's middle counts at a join. So where the line skims one, it loses up to half its width.
- A lone guest gets the whole dosa on one sheet.
- Without `--table`, a guest may be boxed in, with no free edge to their sheet. That's usual from about nine guests, and can happen even among seven. Their name and tumbler stand tilted inside the dosa, and the line goes around them.
- Names are drawn in capitals. A long one shrinks, then wraps, and then is hyphenated as README.md says. One that needs more than three lines is refused, and so is one that has only spaces, invisible characters, blank Braille cells (U+2800) and combining marks.
- A name only breaks at its own hyphens if one of its words is too wide for a line. So a name of many short words is refused even if its hyphens would bring it within three lines.
- A name that's left to a font is stretched or squeezed to a width that's usual for its script, so that it keeps to its place in any font. It's filled text, so it doesn't show the pen's width.
- Digits and marks ahead of a name's first letter don't count toward its direction. A name with no letter reads from left to right.
- Two guests may have the same name. A file's name keeps only the ASCII letters and digits of theirs.
- The same command always gives the same files.
- A folder has one run at a time, with no lock.
- The out folder is only looked at once there's a dosa to save, so a wrong command line or a party that won't fit is reported ahead of any leftovers.
- Paper and the tabletop are rounded to a tenth of a millimeter, and each edge is from 1 mm to 100 m. Very long, narrow paper is refused only once it has been tried, which takes minutes if it's a million nibs long, and several times as long with `--table`. A nib is from 0.1 to 1000 mm.
- `--pens` may be given more than once, and its lists add up. A pen that's in two of them is named twice.
- If a pen is wider than `--nib`, a name or a party that won't fit is told to try a finer nib in `--pens`. But fourteen or more guests with `--table` who get no dosa are only told of the limit of two rows, even if the nib is at fault.
- The warning that the mats may not join comes once they're all saved, whatever the folder held before. It comes even if the wide pen is too fine to change the spacing.
- The outlines of the sheets and the tabletop in `table.svg` belong to no pen, so their widths go by `--nib` alone.
- A nib finer than about 1/200 of the paper's short edge is spaced as if it were that wide.
