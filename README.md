# One Dosa, Six Placemats

This program draws placemats for a pen plotter. You tell it who is coming to breakfast, and it saves an SVG file for each guest, with their name, a tumbler of coffee, a bowl of chutney and some wobbly arcs. Laid edge to edge, the mats turn out to be one enormous dosa, a single spiral that starts on a little plate and ripples around every bowl.

## Plotting six mats

Build the program, and give it your guests' names:

    stet build
    tmp/main Amma Appa Meera Ravi Paati Thatha

It saves these files in the folder `placemats`, drawn for A4 paper and a 2 mm felt-tip:

    1-amma.svg    5.48 m of dosa, and the plate
    2-appa.svg    5.15 m of dosa
    3-meera.svg   5.15 m of dosa
    4-ravi.svg    5.16 m of dosa
    5-paati.svg   5.15 m of dosa
    6-thatha.svg  5.14 m of dosa
    table.svg     how to lay them out, 630 by 594 mm

1. Plot each numbered file at its true size, with no scaling or margins. Some may be landscape and some portrait. The line runs to the paper's very edge, so put scrap paper underneath.
2. Use a pen for each layer, or one pen for them all. The layers are cream, golden and crisp for the dosa, and then coffee, steel and chutney.
3. Lay the mats out as `table.svg` shows. The first guest gets the plate, and the others follow clockwise.

## Options

    tmp/main "Meera K." Zoë Jo --paper 300x450 --nib 3 --seed 7 --out brunch

| Option | Meaning | Default |
|-|-|-|
| `-p`, `--paper` | `a0` to `a6`, `letter`, `legal`, `tabloid`, or millimeters such as `300x450` | `a4` |
| `-n`, `--nib` | the felt-tip's width, from 0.1 to 1000 millimeters | 2 |
| `--pens` | each pen's own width, such as `coffee=0.8,steel=1` | that of `--nib` |
| `-t`, `--table` | your tabletop in millimeters, such as `1800x900`, either way round | none |
| `--plan` | with `--table`, only list each guest's place | |
| `-s`, `--seed` | another number gives another dosa | 1 |
| `-o`, `--out` | the folder to save in | `placemats` |

The program exits with 1 if the mats, a name or a fair dosa won't fit, with 2 for a wrong command line, and with 3 if the folder has leftovers, can't be listed or can't be saved in. [NOTES.md](NOTES.md) has the finer rules.

### The folder

Files of the same name are replaced, so you can try another seed. But mats from two runs don't join up, so the program refuses a folder with leftovers, which are files named like a placemat that this run wouldn't replace. Remove them yourself, or choose another `--out`. It looks only once, so give runs at the same time their own folders. A save that fails part way may leave sheets of two dosas.

### Seating everyone at your table

Left to itself, the program picks a compact block of mats, which can box a guest in. With `--table`, it lays two facing rows, and puts any odd guest at the head, on the right. Add `--plan` to try a seating, which checks only the command line and the fit.

    tmp/main Amma Appa Meera Ravi Paati --table 1800x900 --plan

    1-amma.svg   near row, 2 from the left
    2-appa.svg   near row, 1 from the left
    3-meera.svg  far row, 1 from the left
    4-ravi.svg   far row, 2 from the left
    5-paati.svg  head
    table.svg    how to lay them out, 804 by 420 mm

The first guest is in the middle of the near row, or just right of it. Up to seven guests get landscape rows if those fit, and otherwise portrait ones. Eight or more always get portrait rows, and a lone guest has one landscape mat. `table.svg` shows the mats centered on the tabletop, with the near row at the bottom.

### Giving each pen its own width

This draws the names for a fineliner:

    tmp/main Amma Appa Meera Ravi Paati Thatha --pens coffee=0.8,steel=1

Pens as fine as `--nib`, or finer, change only their layers' widths, so you can finish mats that you've begun if you keep the rest of the command the same. **A pen that's wider than `--nib` makes another dosa,** which won't join up with those mats, and the program warns you of it. Everything is then drawn as if `--nib` were that wide, and "the nib" below means that pen.

### Names

Names in the letters A to Z, with at most one common accent on each, are drawn in single strokes. Any other name, such as அம்மா, Nguyễn or Þór, is saved as SVG text, with a warning, and you have to convert it to paths. A name reads in the direction of its first letter.

A long name shrinks, and then wraps at its spaces. If a word is still too wide, the name may break after its own hyphens (`-`) too, and only a part that's too wide by itself is cut. If that takes over three lines, its words are cut wherever the lines end. A name that still needs more is refused.

## Limits

- The dosa looks best when the paper's short edge is at least 70 nibs wide. Below about 50, there may be no fair one. That can happen at 75 for a lone guest with a long name, and on square paper at 80, or 90 with long names.
- A lone guest with a very long name, such as Dr. Avul Pakir Jainulabdeen Abdul Kalam, may be refused even on A4 with the usual nib. Try `--nib 1.5`, or A3.
- With `--table`, up to thirteen guests can expect a dosa on A4, letter and A3, with the usual nib and names of up to eight letters. Longer rows are hard to share fairly. Fifteen usually get one on A4 and sixteen on A3, but fourteen seldom do on letter.
- Six guests take a fifth of a second, 50 take a few seconds, and 200 can take a minute or more. With `--table`, refusing 50 guests takes a few seconds, and refusing 900 takes over a minute.

## What's proved, and what's only tested

The program inspects each drawing, in whole hundredths of a millimeter, and saves nothing unless it passes. A rule that's called **checked** is checked on every run, and it's proved that the inspection can't pass a drawing that breaks it. That a party gets a dosa at all is **only tested**, since a program that refused everyone would keep these rules.

Here "the nib" is the width that the inspection uses. That's the widest of `--nib` and your pens, but never less than about 1/200 of the paper's short edge, or 1.05 mm on A4. The line is a chain of straight steps, each at most 0.55 of that nib long.

### The dosa

These rules are **checked**:

- The line is a spiral. It starts within half a radius of the plate's center, and goes clockwise around it through twelve quarters or more. It never slips back by more than one quarter, and it enters each farther out than it did a turn before.
- It meets itself across every join. It's cut into pieces that leave none of it out. Each lies on one sheet, and begins on the very point where the one before ended.
- It never crosses itself. No step shares a point with another, apart from the one before and the one after. The same goes for each ring of the lace, which is closed.
- There's half a nib of bare paper between the turns, and between a ring and the line or another ring. Steps with twelve or fewer between them count as one turn, and only have to not cross.
- Every ring has a round spot inside it, a quarter of a nib across, that none of its ink reaches.
- Everyone gets some dosa, at least a tenth of it is the line itself, and nobody gets over a tenth more than anybody else. A share is the length of its steps, each rounded down to 0.0001 mm, and every step of the line counts for exactly one guest.

The wobble, the frills and the colors are **only tested**. So is the search for a ring's hole, which could miss one that's barely large enough, and take the ring for a blot.

### The plate, the dishes and the names

These rules are **checked**:

- The plate's rim is drawn on the first sheet, in at least ten of the twelve hours of a clock face, with its points a nib from those of the batter. The line spans at least five times the plate's width.
- The batter leaves half a nib of bare paper, less 0.02 mm, to every stroke of a name or a dish.
- Seen from the plate, the line passes behind each bowl on two turns or more, and comes within half a radius and one and a half nibs of its far side.

It's **proved** that a bowl's outline ends on the very point where it began.

These are **only tested**:

- The inspection is given the bowls that are drawn, its twelve hours are equal, and its formulas for "behind" and "within" are right.
- The line bends at a bowl, and the ripples soften.
- Each sheet has a tumbler, a bowl, and letters that spell its own guest's name. Accents are tested for being there, and not for their shapes.
- Blank names are refused, long ones break in the right places, and each is marked with its own direction. No test runs a browser.
- Nothing is drawn over a name that's left to a font. That's tested for letters of ordinary height, and a tall stack of accents can stick out. The inspection only sees that the ends of its baseline are on the sheet.

### The files and the folder

It's **checked** that each guest has a whole sheet, which overlaps no other, and that every point of their dosa, name and dishes is on it. That's the pen's middle, so the line's ink runs over a join.

These are **proved**:

- The pens draw every step of a sheet's share once, and add no other to it.
- Each guest's file is written from their own sheet's inspected strokes, turned to face their side of it, and not mirrored or otherwise changed.
- The program saves nothing but the placemats and `table.svg`, and never removes anything.
- It makes no folder and saves no file until it has found the folder missing, or listed it and seen no leftover. Once it has made the placemats, it only succeeds if it has saved every one.

It's **only tested** that the SVG text says what it was given and has the paper's true size, and that each file is saved under its own name in the folder that was listed. The same goes for `table.svg`, the files' names, which files count as leftovers, how the command line is read, and what the listing, the warnings and the refusals say.

### The table

With `--table`, these are **proved**:

- The mats are laid just as the plan has them, which goes by the tabletop, the paper and the number of guests alone. Each is in the place that the plan gives, and faces outward.
- Every mat lies wholly on a table of the size that was read, and together they're centered on it. A table is called too small just when the rectangle around each allowed layout fits it neither way round.
- No mat lies between a guest's own and their edge of the table.
- With `--plan`, no dosa is made, and no folder or file is listed, made or saved.

It's **only tested** that each name and tumbler is upright on its page. The same goes for which layouts are allowed and which is chosen, the order of the guests, which way the table runs, and the words of the plan.

### The pens

These are **proved**:

- The code that writes each file is handed the right width for every pen, which is the one read from `--pens`, or else that of `--nib`.
- The drawing is sized for a width that no pen exceeds. If no pen is wider than `--nib`, that width is `--nib`.
- A run warns of a wide pen just when it saves all its mats and a pen in `--pens` is wider than `--nib`, and then only once.

It's **only tested** that each width ends up on its pen's layer, that finer pens change nothing else, and that the inspection's nib is worked out rightly from the widest pen.

## Working on it

`run` in `src/main.stet` has the steps of a run. The mats are laid by `seating`, or with `--table` by `rows` and `tabletop`. The `kitchen` then tries one recipe after another until a dosa passes inspection in `dosa` and `breakfast`, and `promises` says what follows from that. The `spiral` opens out to an `outline`, and `ripples` around the `bowls`. Guests far from the plate get fewer turns, so `portions` tops up their share with the rings of the lace (`pores`).

`stet prove --thorough` proves the claims, and `stet test --thorough --scripts` runs the tests. Those try 1 to 13 guests and 80, on several papers and nibs, with made-up seeds and parties. `test/measure.py` measures the saved files of 45 parties by the checks in `test/rules.py`, which share nothing with the program, and `test/long_paper.py` checks that the time grows in step with the paper's length.

Two slower scripts are run by hand. `slow/banquet.py` measures 800 more parties, and ones of 93 and 200 guests. `slow/tables.py` tries every layout for 1 to 13 guests on A4, letter and A3, with 100 seeds each.
