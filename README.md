# One Dosa, Six Placemats

Draws one dosa spiral for a pen plotter, so wide that it runs off its little plate, off its page, and across a placemat for everyone at breakfast. Each placemat has a name, a tumbler of coffee and a bowl of chutney, which the turns ripple around. Laid edge to edge, they are a single enormous dosa: close and creamy at the center, and lacy at the edge.

## Running it

    stet build
    tmp/main Amma Appa Meera Ravi Paati Thatha

That saves these in the folder `placemats`:

    1-amma.svg    5.48 m of dosa, and the plate
    2-appa.svg    5.15 m of dosa
    3-meera.svg   5.15 m of dosa
    4-ravi.svg    5.16 m of dosa
    5-paati.svg   5.15 m of dosa
    6-thatha.svg  5.14 m of dosa
    table.svg     how to lay them out, 630 by 594 mm

Plot the numbered files that it lists, and lay them out as `table.svg` shows. The first guest gets the plate, and the others follow clockwise.

    tmp/main "Meera K." Zoë Jo --paper 300x450 --nib 3 --seed 7 --out brunch

| Option | Meaning | Default |
|-|-|-|
| `-p`, `--paper` | `a0` to `a6`, `letter`, `legal`, `tabloid`, or millimeters such as `300x450` | `a4` |
| `-t`, `--table` | your tabletop in millimeters, such as `1800x900`, either way round | none |
| `--plan` | with `--table`, only list each guest's place | |
| `-n`, `--nib` | the felt-tip's width in millimeters | 2 |
| `--pens` | each pen's own width in millimeters, such as `coffee=0.8,steel=1` | that of `--nib` |
| `-s`, `--seed` | another number gives another dosa | 1 |
| `-o`, `--out` | the folder to save in | `placemats` |

Placemats from two runs don't join up, so it refuses a folder that has leftovers, names each one, and changes nothing. Remove them yourself, or choose another `--out`. A leftover is anything directly in the folder that's named like a placemat, and that this run wouldn't replace. Such a name is one or more digits, then optionally a hyphen and any number of a to z, digits and hyphens, then `.svg`. It goes by the name alone, so `2024-trip.svg` counts too. Files of the same name are replaced, so you can try another seed. Other files, and whatever is in subfolders, are left alone. It looks once, just before it saves, so give runs at the same time their own folders.

It exits with 1 if the mats, a name or a fair dosa won't fit, with 2 for a wrong command line, and with 3 if the folder has leftovers, can't be listed or can't be saved in. A save that fails part way may leave sheets of two dosas. Six guests take a fifth of a second, 50 take a few seconds, and 200 can take a minute or more.

## Seating everyone at your table

Left to itself, the program picks a compact block of mats, which can box a guest in. With `--table`, it lays two facing rows, and puts any odd guest at the head, on the right. Add `--plan` to try a seating. That checks only the command line and the fit, makes no dosa, and leaves the folder alone.

    tmp/main Amma Appa Meera Ravi Paati --table 1800x900 --plan

    1-amma.svg   near row, 2 from the left
    2-appa.svg   near row, 1 from the left
    3-meera.svg  far row, 1 from the left
    4-ravi.svg   far row, 2 from the left
    5-paati.svg  head
    table.svg    how to lay them out, 804 by 420 mm

- The first guest is in the middle of the near row, or just right of it, and the others follow clockwise. A lone guest has one landscape mat.
- Up to seven guests get landscape rows if those fit, and otherwise portrait ones. Eight or more always get portrait rows. The seed, the names, the nib and the pens never change the layout.
- A layout fits if the rectangle around it fits the tabletop, either way round. If none does, it gives the size of each that the party may have, along the rows first.
- `table.svg` shows the mats centered in the tabletop's outline, with the near row at the bottom.

**Up to thirteen guests can expect a dosa** on A4, letter and A3, with the usual nib and names of up to eight letters. Beyond that, the rows get too long to share one fairly. Fifteen usually get one on A4 and sixteen on A3, but fourteen seldom do on letter. It tries before it refuses, which takes a few seconds for 50 guests, and over a minute for 900. A refused party of fourteen or more is advised to try fewer guests, or to leave out `--table`.

## Giving each pen its own width

    tmp/main Amma Appa Meera Ravi Paati Thatha --pens coffee=0.8,steel=1

That saves the names for a fineliner. `--pens` takes one or more entries in any order, with commas between them and no spaces. The pens are `cream`, `golden`, `crisp`, `coffee`, `steel` and `chutney`, and a width is from 0.1 to 1000 mm, as for `--nib`. Anything else exits with 2, and so does a pen that's named twice. So that a space in place of a comma can't seat `steel=1`, a guest whose name begins with a pen's name, in lower case, and then `=` exits with 2 as well, with or without `--pens`.

- Each pen's layer has its width in every file, `table.svg` too. A pen that isn't named has the width of `--nib`.
- **Pens as fine as `--nib`, or finer, change only their layers' widths,** so you can finish mats that you've begun. Keep the rest of the command the same.
- **A pen that's wider than `--nib` makes another dosa,** which won't join up with those mats. A run that saves it warns you so, on standard error. Everything is drawn as if `--nib` were that wide, whichever pen it is, so that the turns stay apart, the lace stays open and the batter keeps off the dishes. If that won't fit, it exits with 1. Elsewhere on this page, "the nib" is then that widest pen.
- A share is still a length of line, and `--plan` lists the same places.

## Plotting it

- The files are at their true size, and the line runs to the paper's very edge. Don't scale them or add margins, and put scrap paper underneath. Some are landscape and some portrait.
- There's a layer for each pen: cream, golden and crisp for the dosa, then coffee, steel and chutney. One pen for all of them works too.
- It looks best when the paper's short edge is at least 70 nibs wide. With a fatter nib the dosa has few turns, and below about 50 there may be no fair one. That can happen at 75 for a lone guest with a long name, and on square paper at 80, or 90 with long names.
- A lone guest with a very long name, such as Dr. Avul Pakir Jainulabdeen Abdul Kalam, may be refused even on A4 with the usual nib. Try `--nib 1.5`, or A3.
- A long name shrinks, and then wraps at its spaces. If a word is still too wide, the name may break after its own hyphens (`-`) too, as in `CHRISTOPHER-` and `ALEXANDER`, and only a part that's too wide by itself is cut. If that takes over three lines, its words are cut wherever the lines end.
- Names in the letters A to Z, with at most one common accent on each, are drawn in single strokes. Any other name, such as அம்மா, Nguyễn or Þór, is saved as SVG text, with a warning, and has to be converted to paths.
- A name whose first letter is of a right-to-left script, such as Hebrew or Arabic, reads from right to left on every line. A name that mixes directions goes by its first letter too. So in `שרה Smith Jr.` the period stands at the left end, and not after the r.

## How it works

The spiral is a radius on each of many spokes (`spiral`), which opens out to an oval that fits the table (`seating`, `outline`). With `--table`, the mats are laid in `rows` that fit the `tabletop`, and the oval is stretched along them. Each bowl is put in the line's way (`bowls`) and pushes the turns aside, and each turn hands on a lower, wider bump (`ripples`). Guests far from the plate get fewer turns, so their share is topped up with the little rings of the lace (`pores`, `portions`). The `kitchen` tries one recipe after another until the dosa passes inspection (`dosa`, `clearance`, `steps`, `joins`, `winding`, `detours`, `holes`, `ink`), and then all else that will be drawn (`breakfast`, `rim`). `promises` says what follows from that.

## What's proved, and what's only tested

These rules are **checked on every run**, in whole hundredths of a millimeter, and nothing is saved unless they hold. What's **proved** is that the check can't pass a breakfast that breaks one.

In these rules, "the nib" is the width that the check uses. That's the widest of `--nib` and your pens, but never less than about 1/200 of the paper's short edge, which is 1.05 mm on A4. Picking the widest is proved, and turning it into the check's width is only tested. The line is a chain of straight steps, each at most 0.55 of that nib long.

- **It's a spiral.** The line starts within half a radius of the plate's center, and goes clockwise around it through twelve quarters or more, which is about three turns. It never slips back by more than one quarter, and it enters each farther out than it did a turn before.
- **It meets itself across every join.** It's cut into pieces that leave none of it out. Each lies on one sheet, and begins on the very point where the one before ended.
- **It never crosses itself.** No step shares a point with another, apart from the one before and the one after. The same goes for each ring of the lace, which is closed.
- **There's room for the nib.** All along their strokes, there's half a nib of bare paper between the turns, and between a ring and the line or another ring. Steps with twelve or fewer between them count as one turn, and only have to not cross.
- **The lace is open.** Once it's inked, every ring has a round spot inside it, a quarter of a nib across, that none of that ring's ink reaches. The rest of the batter keeps half a nib from the ring, as above.
- **It reaches everyone, fairly.** Everyone gets some dosa, at least a tenth of it is the line itself, and nobody gets over a tenth more than anybody else. A share is the length of its steps, each rounded down to 0.0001 mm. Every step of the line counts for exactly one guest.
- **The plate shows, and it's small.** Its rim is drawn on the first sheet, with a step of it in at least ten of the twelve hours of a clock face, and with its points a nib from those of the batter. The line spans at least five times that plate's width.
- **The batter keeps off the names and dishes.** It leaves half a nib of bare paper, less 0.02 mm, to every stroke of them. A name that's left to a font has no strokes, so keeping off it is only tested.
- **The line goes around each bowl.** Seen from the plate, it passes behind the bowl on two turns or more, and comes within half a radius and one and a half nibs of its far side. The short formulas for "behind" and "within" are shared by the claim and the check, so they're only tested.
- **Each guest has a whole sheet,** which overlaps no other. Every point of their dosa, name and dishes is on it. That's the pen's middle, so the line's ink runs over a join.

These are **proved** of the steps that follow the check:

- The pens draw every step of a sheet's share once, and add no other to it.
- Each guest's file is written from their own sheet's inspected strokes, turned to face their side of it, and not mirrored or otherwise changed.
- The program saves nothing but the placemats and the picture of the table, and never removes anything.
- It makes no folder and saves no file until it has found the folder missing, or listed it and seen no leftover. Once it has made the placemats, it only succeeds if it has saved every one.

It's also **proved** that a bowl's outline is drawn to end on the very point where it began.

These are **proved** of `--table`:

- The mats are laid just as the plan has them, which goes by the tabletop, the paper and the number of guests alone. Each is in the row and at the distance from the left that its place says, or at the head, and faces outward.
- Every mat lies wholly on a table of the size that was read, and together they're centered on it. A table is called too small just when the rectangle around each allowed layout fits it neither way round.
- No mat lies between a guest's own and their edge of the table.
- With `--plan`, no dosa is made, and no folder or file is listed, made or saved.

These are **proved** of `--pens`:

- The code that writes each file, `table.svg` too, is handed the right width for every pen: the one read from `--pens`, or else that of `--nib`. That it puts this width on the pen's layer is only tested.
- The drawing is sized for a width that no pen exceeds. If no pen is wider than `--nib`, that width is `--nib`. That finer pens then change nothing but their layers' widths is only tested.
- A run warns of a wide pen just when it saves all its mats and a pen in `--pens` is wider than `--nib`, and then only once. The warning's words are only tested.

The rest is **only tested**:

- How the command line is read, including the text of `--pens` and which guests look like a part of it, and the lengths and sizes that the listing prints.
- That a party gets a dosa at all, since a program that refused every party would keep the rules above. It's tried for 1 to 13 guests and for 80, on several papers and nibs, and with made-up seeds and parties. With `--table`, `slow/tables.py` tries every layout for 1 to 13 guests on A4, letter and A3, with 100 seeds each.
- With `--table`, that each name and tumbler is upright on its page, which layouts are allowed and which is chosen, the order of the guests, which way the table runs, and the words of the plan.
- That the check is given the bowls that are drawn, and that the twelve hours on the plate's rim are equal.
- That the SVG text says what it was given, and has the paper's true size. Generated strokes are read back from it. The files' names and `table.svg` are only tested too.
- Which names are a placemat's, that each file is saved under its own name in the folder that was listed, and what a refusal says.
- Which guests' names are blank. That's tried for every character below the planes for private use.
- That a ring with a hole isn't taken for a blot. The check searches for the hole, and could miss one that's barely large enough.
- That a sheet has a tumbler, a bowl, and letters that spell its own guest's name. Accents are tested for being there, and not for their shapes.
- A name that's left to a font. The SVG sets its width, and the inspection only sees that the ends of its baseline are on the sheet. That nothing is drawn over it is tested for letters of ordinary height. A tall stack of accents can stick out.
- Where a long name breaks.
- That a name is marked with its own direction. Every letter is tried, but no test runs a browser.
- That the line bends at a bowl, and that the ripples soften. So too the wobble, the frills and the colors.

`test/measure.py` shares nothing with the program. For 45 parties, it lays out the saved files, reads each name from its strokes, and measures the joins, the turns, the shares, the plate, the bowls, the rings' holes, the bare paper and each layer's width. For the 15 that have a table, it also works out the seating for itself, and holds the plan and the files to it. `slow/banquet.py` does the same for 800 more and for 93 and 200 guests, and isn't part of `stet test`. `test/long_paper.py` checks that the time grows in step with the paper's length.
