"""The parties that the scripts try, and how to run the program for one.

Lengths are in hundredths of a millimeter.
"""
import dataclasses
import os
import random
import subprocess

from layouts import layouts_for, size_of

PENS = ("cream", "golden", "crisp", "coffee", "steel", "chutney")
PAPERS = {"a3": (29700, 42000), "a4": (21000, 29700), "a5": (14800, 21000), "letter": (21590, 27940)}
USUAL_PAPERS = ["a4", "letter", "a3"]
NAMES = ["Amma", "Appa", "Meera Krishnan", "Jo", "Zoë", "Thatha", "Ravi & Co."]
SHORT_NAMES = ["Amma", "Jo", "Zoë", "Lakshmi", "Mohammed", "WWWWWWWW", "அம்மா", "李明李明李明李明"]


def units(millimeters):
    return round(float(millimeters.removesuffix("mm")) * 100)


def in_millimeters(size):
    return "x".join(str(edge / 100) for edge in size)


@dataclasses.dataclass
class Party:
    """The guests take `names` in turn. `paper` is the text of --paper, and `nib` is --nib alone."""

    count: int
    seed: int
    paper: str = "a4"
    nib: int = 200
    names: list = dataclasses.field(default_factory=NAMES.copy)
    tabletop: list = None
    pens: dict = dataclasses.field(default_factory=dict)

    @property
    def guests(self):
        return [self.names[i % len(self.names)] for i in range(self.count)]

    @property
    def paper_size(self):
        """The short edge, and then the long one."""
        return PAPERS.get(self.paper) or tuple(sorted(map(units, self.paper.split("x"))))

    @property
    def widest_pen(self):
        """This is "the nib" of the rules in NOTES.md."""
        return max([self.nib, *self.pens.values()])

    @property
    def folder(self):
        return f"{self.count}-{self.paper}-{self.seed}"

    @property
    def options(self):
        options = ["--paper", self.paper, "--nib", str(self.nib / 100), "--seed", str(self.seed), "--out", self.folder]
        if self.tabletop:
            options += ["--table", in_millimeters(self.tabletop)]
        if self.pens:
            options += ["--pens", ",".join(f"{pen}={width / 100}" for pen, width in self.pens.items())]
        return options

    def run(self, *more_options):
        """Returns the lines of the listing. The program has to succeed."""
        command = [os.environ["PROGRAM"], *self.guests, *self.options, *more_options]
        return subprocess.check_output(command, text=True).splitlines()


def on_any_paper(seed):
    """Makes up a party, with a nib as fine as README.md advises or finer."""
    rng = random.Random(seed)
    short = 10 * rng.randint(1000, 8000)
    long = 10 * int(short / 10 * rng.uniform(1, 2))
    nib = rng.randint(short // 150, short // 80)
    names = rng.sample(NAMES, len(NAMES))
    return Party(rng.randint(1, 12), seed, in_millimeters([short, long]), nib, names)


def at_any_table(seed):
    """Makes up a party that has to get a dosa, at a table that one of its layouts fits or just fits."""
    rng = random.Random(seed)
    count = 1 + seed % 12
    paper = rng.choice(USUAL_PAPERS)
    needed = size_of(rng.choice(layouts_for(count, PAPERS[paper])))
    tabletop = [edge + 10 * rng.choice([0, rng.randint(1, 5000)]) for edge in rng.sample(needed, 2)]
    return Party(count, seed, paper, names=rng.choices(SHORT_NAMES, k=count), tabletop=tabletop)


def with_any_pens(seed):
    """Makes up a party with odd pens, which may be far finer or far wider than the nib."""
    rng = random.Random(seed)
    paper = rng.choice(USUAL_PAPERS)
    short, _ = PAPERS[paper]
    widest = short // 80
    pens = {pen: rng.randint(10, widest) for pen in rng.sample(PENS, rng.randint(1, 6))}
    return Party(rng.randint(1, 6), seed, paper, rng.randint(short // 150, widest), pens=pens)
