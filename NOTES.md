# Notes

## Rules that must always hold
In these, the nib is the widest of `--nib` and the pens in `--pens`.

1. The spiral is one unbroken line, which starts in the middle of the plate and winds outward around it, through twelve quarters (about three turns) or more. Where it leaves a placemat, it enters the next at the very same spot.
2. The line never crosses itself, and there's at least half a nib of bare paper between its turns, and around each ring of the lace.
3. Nobody gets over a tenth more dosa than anybody else, and the spiral itself reaches every guest. A share is measured in ink, as a length of line, whatever the pens' widths. The rings of the lace count, names and dishes don't, and at least a tenth of each share is the line.
4. The plate shows, on the first guest's sheet, and it's comically small: the dosa is at least five plates wide.
5. The batter never runs through a name, a tumbler or a bowl.
6. Every guest gets one SVG, at the paper's true size, with their own name, a tumbler and a bowl, and with nothing drawn off the page.
7. Each bowl stands in the line's way. One turn eases around its far side, and at least one later turn passes behind it, to remember the bump.
8. The dosa stays on the sheets, so the placemats together show all of it. For a large party that makes it squarish.
9. Once inked with the nib, every ring of the lace has a round spot of bare paper inside it, at least a quarter of a nib across.
10. After a run that succeeds, every placemat in the folder is from that run. A run that's refused for leftovers changes nothing, and no run removes anything.
11. With `--table`, every mat lies wholly on the table, in the place that `--plan` gives, whatever the seed, the names, the nib and the pens.
12. With `--table`, everyone can sit. Their name and tumbler are upright for them, and no mat lies between theirs and their edge of the table.
13. `--plan` makes no dosa, and neither looks at nor changes the folder.
14. In every saved file, each pen's layer has the width that `--pens` gives that pen, or else that of `--nib`. Pens that are as fine as `--nib`, or finer, change nothing else, even if all six are named.
15. Every bowl's outline ends exactly where it began.
16. Every name reads in its own direction, which is that of its first letter, with all its letters and marks in order. That goes for each of its lines, in the guest's file and in `table.svg`.

## Other rules

### The dosa
- The same command always gives the same files.
- It refuses rather than bend a rule. A lone "Meera Krishnan" on A5 with the usual nib gets no dosa, and nor do some parties on square paper that's under about 100 nibs wide.
- The two sides of one sharp bend may touch. With a very fat nib, that can happen near the tip of a frill or a bump.
- A nib finer than about 1/200 of the paper's short edge is spaced as if it were that wide.
- Where the line skims a join, it loses up to half its width.
- Paper and the tabletop are rounded to a tenth of a millimeter, and each edge is from 1 mm to 100 m. Very long, narrow paper is refused only once it has been tried, which takes minutes if it's a million nibs long, and several times as long with `--table`.

### Seating
- Without `--table`, the sheets lie in rows, as near to a compact rectangle as they can. It falls back on another shape if no fair dosa fits, so the layout may change with the seed, the names or the nib.
- A guest who's boxed in has their name and tumbler tilted inside the dosa, and the line goes around them. That's usual from about nine guests, and can happen even among seven.
- With `--table`, the dosa is as long as it has to be to feed the ends of the rows, and narrows to reach the head. If landscape rows fit the table but no fair dosa fits them, it refuses, and doesn't try portrait rows.

### Names
- Names are drawn in capitals. One that's left to a font is stretched or squeezed to a width that's usual for its script, so that it keeps to its place in any font. It's filled text, so it doesn't show the pen's width.
- A name is blank, and refused, if it has only spaces, invisible characters, blank Braille cells (U+2800) and combining marks.
- A name of many short words is refused as too long even if its hyphens would bring it within three lines, since none of its words is too wide.
- Digits and marks ahead of a name's first letter don't count toward its direction, and a name with no letter reads from left to right. One that mixes directions goes by its first letter too, so in `שרה Smith Jr.` the period stands at the left end.
- Two guests may have the same name. A file's name keeps only the ASCII letters and digits of theirs.

### Pens
- `--pens` takes one or more entries in any order, with commas and no spaces. Each is a layer's name, `=` and a width with the limits of `--nib`. It may be given more than once, and its lists add up. Anything else exits with 2, and so does a pen that's named twice, in one list or two.
- So that a space in place of a comma can't seat `steel=1`, a guest whose name begins with a pen's name, in lower case, and then `=` exits with 2, with or without `--pens`.
- Any of the six is a wide pen if it's wider than `--nib`. The warning comes on standard error once all the mats are saved, whatever the folder held before, and even if that pen is too fine to change the spacing. A name or a party that won't fit is told to try a finer nib in `--pens`.
- In `table.svg`, the outlines of the sheets and the tabletop belong to no pen, so their widths go by `--nib`. There's a margin of one `--nib` around the tabletop.

### Refusals
- A wrong command line is reported first, and then a table that's too small, a name that's too long, a dosa that won't fit, and last any trouble with the folder.
- A table that's too small is told the size of each layout that the party may have, along the rows first.
- Fourteen or more guests with `--table` who get no dosa are only told to try fewer guests or leave out `--table`, even if the nib or a wide pen is at fault.
- A leftover is anything directly in the folder that this run wouldn't replace, and whose name is one or more digits, then optionally a hyphen and any number of a to z, digits and hyphens, then `.svg`. So `2024-trip.svg` counts too. The refusal names each one. Other files, and whatever is in subfolders, are left alone.
