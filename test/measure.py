#!/usr/bin/env python3
"""Runs the built program for each of these parties, and holds its files to the checks in rules.py."""
import sys

sys.dont_write_bytecode = True
import parties
import rules
from parties import Party

ALPHABET = ["Abcdefghi", "Jklmnopqr Stuvwxyz", "123456789", "Venkatanarasimharaju", "José Müller-Iyer"]
SCRIPTS = ["அம்மா", "வெங்கடசுப்பிரமணியன்", "Nguyễn Thị Minh Khai", "李明", "فاطمة", "🥞" * 9, "‱" * 30]
DIRECTIONS = ["ג'ורג'", "(2) שרה כ.", "عبدالرحمنبنعبدالعزيز", "שרה Montgomery Smith Jr.", "Sarah Smith שרה לוי כ.", "ދިވެހި!"]
HYPHENS = ["Christopher-Alexander", "Sarah Parker-Bowles", "Sri-Venkatanarasimharaju-Iyer", "Анна-Мария-Луиза"]

PARTIES = [
    Party(6, seed=1),
    Party(1, seed=2),
    Party(2, seed=3, paper="a5", nib=150),
    Party(5, seed=4, paper="letter", nib=300),
    Party(7, seed=5, paper="450x300", nib=400),
    Party(13, seed=6, nib=250),
    Party(5, seed=7, names=ALPHABET),
    Party(7, seed=8, names=SCRIPTS),
    Party(16, seed=9, paper="a3", nib=300, names=SCRIPTS),
    Party(6, seed=14, names=DIRECTIONS),
    Party(4, seed=15, names=HYPHENS),
    # These dosas are thin enough for a bowl to fit between two turns.
    Party(10, seed=505, names=["Jo"]),
    Party(3, seed=100, nib=400, names=["Jo"]),
    *map(parties.on_any_paper, range(100, 112)),
    # On this paper, the head's mat sticks out past both rows.
    Party(3, seed=10, paper="150x400", nib=150, names=["Jo"], tabletop=[55000, 40000]),
    # Meera's bowl is centered midway between two hundredths, and still has to close.
    Party(3, seed=5, names=["Amma", "Appa", "Meera"], tabletop=[180000, 90000]),
    *map(parties.at_any_table, range(600, 612)),
    Party(2, seed=11, names=SCRIPTS, pens={"coffee": 80}),
    # Spaced for the nib, these would run the turns together, blot the lace or reach the batter.
    Party(2, seed=12, nib=100, pens={"crisp": 300, "coffee": 30}),
    Party(3, seed=13, nib=10, names=["Jo"], tabletop=[180000, 90000], pens={"steel": 350, "cream": 100}),
    *map(parties.with_any_pens, range(1100, 1103)),
]

if not __debug__:
    sys.exit("this script needs its assertions")
for party in PARTIES:
    rules.check(party)
