# One Dosa, Six Placemats

Draws one dosa spiral for a pen plotter, so wide that it runs off its little plate, off its page, and across a placemat for everyone at breakfast. Each placemat has a name, a tumbler of coffee and a bowl of chutney, which the turns ripple around. Laid edge to edge, they are a single enormous dosa: close and creamy at the center, and lacy at the edge.

## Running it

    stet build
    tmp/main Amma Appa Meera Ravi Paati Thatha

That saves these in the folder `placemats`:

    1-amma.svg    5.44 m of dosa, and the plate
    2-appa.svg    5.12 m of dosa
    3-meera.svg   5.13 m of dosa
    4-ravi.svg    5.13 m of dosa
    5-paati.svg   5.13 m of dosa
    6-thatha.svg  5.15 m of dosa
    table.svg     how to lay them out, 630 by 594 mm

Plot the numbered files, and lay them out as `table.svg` shows. The first guest gets the plate, and the others follow clockwise.

    tmp/main "Meera K." Zoë Jo --paper 300x450 --nib 3 --seed 7 --out brunch

| Option | Meaning | Default |
|-|-|-|
| `-p`, `--paper` | `a0` to `a6`, `letter`, `legal`, `tabloid`, or millimeters such as `300x450` | `a4` |
| `-n`, `--nib` | the felt-tip's width in millimeters | 2 |
| `-s`, `--seed` | another number gives another dosa | 1 |
| `-o`, `--out` | the folder to save in | `placemats` |

It exits with 1 if a name or a fair dosa won't fit, with 2 for a wrong command line, and with 3 if it can't save. Six guests take a fifth of a second, and 200 take about a minute.

## Plotting it

- The files are at their true size, and the line runs to the paper's very edge. Don't scale them or add margins, and put scrap paper underneath. Some are landscape and some portrait.
- There's a layer for each pen: cream, golden and crisp for the dosa, then coffee, steel and chutney. One pen for all of them works too.
- It looks best when the paper's short edge is at least 70 nibs wide. With a fatter nib the dosa has few turns, and below about 50 there may be no fair one.
- Names in Latin letters are drawn in single strokes. Any other name is saved as SVG text, with a warning, and has to be converted to paths.

## How it works

The spiral is a radius on each of many spokes (`spiral`), which opens out to an oval that fits the table (`seating`, `outline`). Each bowl pushes the turns aside, and each turn hands on a lower, wider bump (`ripples`). Guests far from the plate get fewer turns, so their share is topped up with the little rings of the lace (`pores`, `portions`). The `kitchen` tries one recipe after another until a dosa passes inspection (`dosa`, `clearance`, `joins`).

## What's proved, and what's only tested

These rules are **checked on every run**, in whole hundredths of a millimeter, and nothing is saved unless they hold. What's **proved** is that the check can't pass a dosa that breaks one:

- The line is cut into pieces that leave none of it out. Each lies on one sheet, and begins on the very point where the one before ended.
- The line never crosses itself: no step of it touches another, apart from the one before and the one after.
- Any two points of the line that are over 12 steps apart along it keep a set gap. So does each point of a ring from the line, and from the other rings.
- No point of the line or of a ring is inside the circles that are kept clear for names and dishes.
- Everyone gets some dosa, and nobody over a tenth more than anybody else. The function that measures a share is only tested, as is the one that says whether two steps touch.
- The line spans at least five times the width that's given for the plate.

It's also proved that turning a sheet to face its guest keeps its points on the page, and can be undone exactly.

The rest is **only tested**:

- That some recipe passes. It's tried for 1 to 13 guests, and on several papers and nibs.
- That the check is given the right gap, circles and plate, and that the SVG files hold what was checked. `test/measure.py` reads the files back, lays them out, and measures the joins, the shares, the plate, and half a nib of bare paper between strokes.
- The lettering, the dishes, the ripples, the wobble and the colors.
