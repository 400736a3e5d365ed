# Reviews

## 2027-01-07, after `--pens` (dfee12d)

**No bug found.**

### What I tried
- The 24 given cases, and 25 odd texts for `--pens`. In 100 made-up runs, pens as fine as `--nib` or finer changed no byte but their layers' widths.
- 1,700 made-up parties, with odd paper, nibs, pens and tables. `test/measure.py` measured 453 of them, and passed all but 8, where its reader took an S for an 8 or a 5. I drew two such parties, and each S is an S, so the fault seems to be in `test/reader.py`.
- 2,900 parties of up to thirteen with short names on A4, letter and A3, with the usual nib or a finer one. None was refused. Nor was any party of 14 to 44 on A4 or letter, or one of 100 on A4.
- 5,000 runs with paper from 1 mm to 100 m, any seed, fat nibs, and names full of accents and punctuation. None panicked or took a minute. Some 50 more names, with markup, control characters, bad UTF-8 and other scripts, gave well-formed SVG or a plain refusal.
- Folders with links, hard links, a pipe or a subfolder in a mat's place, paths through `..`, and two runs at once. Nothing outside the folder changed, and no leftover got past.
- The gaps that NOTES.md names. With nibs of 2 to 4 mm on A4, I found no bend whose sides touch. With the usual nib, the line skimmed a join for 25 mm at most.

### For the owner to decide
1. **Should it warn when a wide pen makes another dosa?** After `Amma Appa`, the command `Amma Appa --pens steel=2.5` replaces both mats with ones that won't join those already plotted. It exits 0, and the only sign is that the shares fall from 5.60 and 5.28 m to 4.50 and 4.41 m. README.md says so, but the help only says that it "thins the dosa". The steel pen draws no batter, and nor does the chutney pen, yet `--pens chutney=6` gets the same party refused. This is the open question in NOTES.md.
2. **Should a guest who's named like a pen's entry be refused?** `Amma --pens coffee=1 steel=1`, with a space for the comma, exits 0 and makes a dosa for two, whose second guest is "steel=1". The steel layer stays at 2 mm. The listing shows `2-steel1.svg`, but any mats of the same name are replaced by then.
3. **Should a lone guest with a very long name get a dosa on A4?** "Александр Сергеевич Пушкин" and "Dr. Avul Pakir Jainulabdeen Abdul Kalam" were each refused on 20 seeds of 20, with "no fair dosa fits". That's at 105 nibs, and README.md only warns of it at 75. `--nib 1.5` or A3 works.
4. **Should a failed save leave the old mats as they were?** Run `Amma Appa Jo`, put a link in place of `2-appa.svg`, and run it with `--seed 2`. It exits 3 and warns, as README.md says it may, with Amma's mat from the new dosa and the rest from the old.
5. **Should a name break at its own hyphen?** "Christopher-Alexander" on A4 is lettered as `CHRISTOPHER-ALEXA-` and then `NDER`.
6. **Should a name that's left to a font show the pen's width?** With `--pens coffee=0.8`, the layer says 0.8 mm, but "Þór" is filled text with no stroke, and looks the same with any finer pen.

## 2027-01-07, a second look (fc2a92c)

**One small bug, in right-to-left names.** I found none in the dosa itself.

### The bug
**A mark at the end of a right-to-left name is shown at its start.**
- Input: `tmp/main "ג'ורג'" "שרה כ."`, which is "George" and "Sarah K." in Hebrew, with the keyboard's own apostrophe and period. Open `1.svg` and `2.svg`. I used Chromium.
- Right answer: each name's last mark follows its last letter, at the left end. Rule 6 gives every guest their own name, and README.md accepts any script. In George, the apostrophe is part of the spelling, and makes the last G soft.
- What it did: it exited 0, with only the usual warning about fonts, and both marks stand at the right end, before the first letter. So the mats read, in effect, `'G'org` and `.Sarah K`. The hyphen that the program adds to a long Arabic word, as in `عبدالرحمنبنعبدالعزيز`, also lands at the start of its line.
- To see them as they should be, spell George with U+05F3 for each apostrophe, and put U+200F after Sarah's period.

### What I tried
- The tickets' promise that old commands give what they gave. I ran 400 parties through the build from before `--pens`, and the 200 without a table through the one from before `--table` too. Only the 0.01 mm that closes a bowl differed, and that twice.
- 11,140 parties of up to thirteen at a table that just fits, on A4, letter and A3, with short names in ten scripts and new seeds. None was refused.
- 720 parties of up to ten with everyday first names or full names, on eight papers from A5 to A2. Four were refused, all with full names on A5. Also 663 parties of up to twenty with `--table`, on other papers and nibs too. Only 300x300 refused a party of twelve, and none refused a smaller one.
- 28 parties of 12 to 300, many with full names. All got a dosa: 150 guests in 27 seconds, and 300 in 143. `test/measure.py` passed 18 more of 14 to 65 guests, and 24 at a table on larger paper.
- The mats as Chromium draws them, with accents, digits, punctuation, Hebrew and Arabic. I had no font for Tamil or Devanagari, so I haven't seen those.
- Slips in the options, odd values of `--out` and `--seed`, a file name that isn't UTF-8 in the folder, and a save that hits a limit on file size, which left the old mats whole. 54 commands, each run twice, gave the same bytes.

### For the owner to decide
These are beside the six above, which are still open.

7. **Should a party that's too large for two rows be told so?** Twenty guests with `--table 2400x900 --plan` get a plan. But with `--table`, every real run of twenty that I tried said "no fair dosa fits between the dishes; try larger paper or a finer nib". That advice doesn't help: parties of 17 to 20 are refused even with `--paper a0 --nib 0.1` and a table to match. The same twenty get a dosa without `--table`. README.md gives the limit, but the message and the help don't.
8. **May the host of seven be boxed in?** `Amma Appa Meera Ravi Paati Thatha Jo` with `--paper 300x450`, or with `--nib 4` on A4, exits 0 and leaves Amma's mat with no free edge. NOTES.md only expects that "from about nine guests", and the listing doesn't mention it.
