#!/usr/bin/env python3
"""Runs the built program, and measures its SVG files against the rules in NOTES.md.

It shares nothing with the program. It lays the placemats where table.svg shows them, and then works
from their own paths alone. Lengths are in hundredths of a millimeter.
"""
import cmath
import collections
import math
import os
import re
import sys
import unicodedata
import xml.etree.ElementTree as xml

sys.dont_write_bytecode = True
import parties
import reader
from layouts import bounds, layouts_for, seats_for, size_of
from parties import PENS, Party, units

SVG = "{http://www.w3.org/2000/svg}"
BATTER = ("cream", "golden", "crisp")
ALPHABET = ["Abcdefghi", "Jklmnopqr Stuvwxyz", "123456789", "Venkatanarasimharaju", "José Müller-Iyer"]
SCRIPTS = ["அம்மா", "வெங்கடசுப்பிரமணியன்", "Nguyễn Thị Minh Khai", "李明", "فاطمة", "🥞" * 9, "‱" * 30]
DIRECTIONS = ["ג'ורג'", "(2) שרה כ.", "عبدالرحمنبنعبدالعزيز", "שרה Montgomery Smith Jr.", "Sarah Smith שרה לוי כ.", "ދިވެހި!"]
HYPHENS = ["Christopher-Alexander", "Sarah Parker-Bowles", "Sri-Venkatanarasimharaju-Iyer", "Анна-Мария-Луиза"]


def read_strokes(root, widths):
    """Returns (pen, points) for each path. Rule 14: each layer has its pen's width."""
    strokes = []
    for layer in root.iter(SVG + "g"):
        assert units(layer.get("stroke-width")) == widths[layer.get("id")]
        for path in layer.iter(SVG + "path"):
            words = path.get("d").split()
            points = tuple(tuple(map(units, word.lstrip("ML").split(","))) for word in words)
            strokes.append((layer.get("id"), points))
    return strokes


def read_rect(rect):
    return tuple(units(rect.get(key)) for key in ("x", "y", "width", "height"))


def lay_on_table(strokes, page, rect, pictured):
    """Turns a placemat until it's what the picture of the table shows in its place.

    Returns its strokes there, and the way that the foot of its page faces.
    """
    left, top, width, height = rect
    for facing in ("down", "left", "up", "right"):
        moved = [(pen, tuple((x + left, y + top) for x, y in points)) for pen, points in strokes]
        if page == (width, height) and pictured.issuperset(moved):
            return moved, facing
        strokes = [(pen, tuple((page[1] - y, x) for x, y in points)) for pen, points in strokes]
        page = page[::-1]
    raise AssertionError("a placemat isn't in the picture of the table")


def chain(strokes):
    """Rule 1: joins strokes end to start, and expects them to make a single line."""
    by_start = {points[0]: points for points in strokes}
    assert len(by_start) == len(strokes), "the line forks"
    starts = set(by_start) - {points[-1] for points in strokes}
    assert len(starts) == 1, f"the line is in {len(starts)} parts"
    line = list(starts)
    while line[-1] in by_start:
        line.extend(by_start.pop(line[-1])[1:])
    assert not by_start
    return line


def distance_to_step(point, a, b):
    x, y = b[0] - a[0], b[1] - a[1]
    t = min(max(((point[0] - a[0]) * x + (point[1] - a[1]) * y) / (x * x + y * y or 1), 0), 1)
    return math.dist(point, (a[0] + t * x, a[1] + t * y))


def along(points, step):
    """Returns points all along a stroke, at most `step` apart."""
    found = [points[0]]
    for (x, y), (u, v) in zip(points, points[1:]):
        parts = int(math.dist((x, y), (u, v)) / step) + 1
        found += [(x + (u - x) * i / parts, y + (v - y) * i / parts) for i in range(1, parts + 1)]
    return found


def check_spiral(line):
    """Rule 1: the line goes around its start at least three times, and never far backward."""
    angles = [math.atan2(y - line[0][1], x - line[0][0]) for x, y in line[1:]]
    turns = most = 0
    for before, after in zip(angles, angles[1:]):
        turns += math.remainder(after - before, math.tau) / math.tau
        most = max(most, turns)
        assert turns > most - 0.05, "the line turns back"
    assert turns >= 3, "the line isn't a spiral"


def check_room(batter, dishes, nib):
    """Rules 2 and 5: half a nib of paper between strokes of batter, and none touches a dish."""
    longest = max(math.dist(*step) for points in batter for step in zip(points, points[1:]))
    assert longest < 1.5 * nib, "a step could jump over another stroke"
    cell = 1.5 * nib + longest
    steps = collections.defaultdict(list)
    for number, points in enumerate(batter):
        for i, (a, b) in enumerate(zip(points, points[1:])):
            steps[a[0] // cell, a[1] // cell].append((number, i, a, b))

    def near(point):
        column, row = point[0] // cell, point[1] // cell
        return [s for x in (-1, 0, 1) for y in (-1, 0, 1) for s in steps.get((column + x, row + y), ())]

    for number, points in enumerate(batter):
        for i, point in enumerate(points):
            for other, j, a, b in near(point):
                if other != number or (number == 0 and abs(i - j) > 13):
                    assert distance_to_step(point, a, b) >= 1.5 * nib, f"crowded at {point}"
    for points in dishes:
        for point in along(points, nib / 4):
            assert all(distance_to_step(point, a, b) > nib for _, _, a, b in near(point)), point


def check_hole(ring, nib):
    """Rule 9: a round spot, a quarter of a nib across, fits on the bare paper inside the ring."""
    steps = list(zip(ring, ring[1:]))

    def is_bare(point):
        return all(distance_to_step(point, a, b) >= nib / 2 + nib / 8 for a, b in steps)

    def is_inside(point):
        at = complex(*point)
        return abs(sum(cmath.phase((complex(*b) - at) / (complex(*a) - at)) for a, b in steps)) > math.pi

    # A ring may be dented, so places all over it are tried, from its middle outward.
    offsets = sorted((i / 40 for i in range(-20, 21)), key=abs)
    xs, ys = ((min(axis), max(axis) - min(axis)) for axis in zip(*ring))
    places = ((xs[0] + (0.5 + x) * xs[1], ys[0] + (0.5 + y) * ys[1]) for x in offsets for y in offsets)
    assert any(is_bare(place) and is_inside(place) for place in places), f"a blot at {ring[0]}"


def check_plate(line, host_strokes):
    """Rule 4: most of a steel circle shows around the start of the line, and it's small."""
    steel = [point for pen, points in host_strokes if pen == "steel" for point in points]
    start = line[0]
    inner = min(math.dist(point, start) for point in steel)
    rim = [point for point in steel if math.dist(point, start) < 2 * inner]
    sectors = {math.atan2(y - start[1], x - start[0]) // (math.tau / 24) for x, y in rim}
    assert len(sectors) >= 20, "the plate is hidden"
    assert span(line) >= 5 * span(rim), "the plate isn't small"


def check_bowl(line, strokes, nib):
    """Rule 7: the line passes close behind the bowl, and a later turn passes behind it too."""
    start = complex(*line[0])
    chutney = next(complex(*points[0]) for pen, points in strokes if pen == "chutney")
    rings = [[complex(*p) for p in ps[1:]] for pen, ps in strokes if pen == "steel" and ps[0] == ps[-1]]
    bowl = min(rings, key=lambda ring: abs(ring[0] - chutney))
    center = sum(bowl) / len(bowl)
    radius = abs(bowl[0] - center)

    # Seen from the bowl's center, with the plate straight to the left.
    outward = (center - start) / abs(center - start)
    points = [(complex(*point) - center) / outward for point in line]
    turns = sum((a.imag < 0) - (b.imag < 0) for a, b in zip(points, points[1:]) if a.real > 0)
    assert turns >= 2, f"only {turns} turns pass behind a bowl"
    nearest = min(abs(point) for point in points if point.real > 0)
    assert nearest < 1.5 * radius + 2 * nib, "the line ignores a bowl"


def check_typeset(text, strokes, page, nib):
    """Rules 5 and 6: whatever the font, a line of text is on the page, and no stroke touches it."""
    assert text.get("text-anchor") == "middle"
    assert text.get("lengthAdjust") == "spacingAndGlyphs", "the font decides how wide a name is"
    half, size = units(text.get("textLength")) / 2, units(text.get("font-size"))
    x, y, degrees = re.fullmatch(r"translate\((.+) (.+)\) rotate\((.+)\)", text.get("transform")).groups()
    middle, rightward = complex(units(x), units(y)), cmath.rect(1, math.radians(float(degrees)))
    top, bottom = -size, 0.3 * size
    for corner in (middle + rightward * complex(x, y) for x in (-half, half) for y in (top, bottom)):
        assert 0 <= corner.real <= page[0] and 0 <= corner.imag <= page[1], "a name is off the page"
    for point in (point for _, points in strokes for point in along(points, nib / 2)):
        at = (complex(*point) - middle) / rightward
        assert max(abs(at.real) - half, top - at.imag, at.imag - bottom) > nib / 2, "a name is drawn over"


def direction_of(guest):
    """Rule 17: a name reads the way that its first letter does."""
    first = next((char for char in guest if char.isalpha()), "A")
    return "rtl" if unicodedata.bidirectional(first) in ("R", "AL") else "ltr"


def read_lines(root):
    return [(text.text, text.get("direction", "ltr")) for text in root.iter(SVG + "text")]


def spells(lines, name):
    """A line ends at a space, or with a hyphen that's either added or the name's own."""
    earlier = [re.escape(line) + ("?" if line.endswith("-") else " ") for line in lines[:-1]]
    return re.fullmatch("".join(earlier) + re.escape(lines[-1]), name)


def check_place(guest, strokes, typeset, must_be_upright):
    """Rules 6 and 12: there's a bowl of chutney and a tumbler of coffee, and the letters spell the name."""
    pens = collections.defaultdict(list)
    for pen, points in strokes:
        pens[pen].append([complex(*point) for point in points])

    def middle(stroke):
        return sum(stroke[:-1]) / (len(stroke) - 1)

    # The closed steel strokes are the bowl and the tumbler's mouth.
    chutney = [point for stroke in pens["chutney"] for point in stroke]
    closed = [stroke for stroke in pens["steel"] if stroke[0] == stroke[-1]]
    bowl, mouth = sorted(closed, key=lambda stroke: abs(middle(stroke) - chutney[0]))
    center = middle(bowl)
    radius = min(abs(point - center) for point in bowl)
    assert all(abs(point - center) < radius for point in chutney), "the chutney is spilled"

    # The name is level with the davara's straight lip, and reads with the tumbler standing up.
    a, b = max((s for s in pens["steel"] if len(s) == 2), key=lambda s: abs(s[0] - s[1]))
    foot = (a + b) / 2
    rightward = b - a if ((middle(mouth) - foot) / (b - a)).imag < 0 else a - b
    if must_be_upright:
        assert rightward.real > 0 and rightward.imag == 0, "a tumbler isn't upright"
    upright = [
        [(point - foot) / rightward * abs(rightward) for point in stroke]
        for stroke in pens["coffee"]
        if abs(stroke[0] - center) > radius
    ]
    name = [stroke for stroke in upright if abs(stroke[0].real) > abs(rightward) / 2]
    assert len(name) < len(upright), "the tumbler is empty"
    if typeset:
        assert not name and spells(typeset, guest)
        return
    spelled = unicodedata.normalize("NFD", guest.upper())
    expected = "".join("^" if unicodedata.combining(char) else char for char in spelled)
    lines = reader.read(name)
    assert spells(lines, expected), (guest, lines)


def check_seating(plan, seated, edge, view, size, tabletop):
    """Rules 11 and 12. `seated` has each mat's rectangle and facing, and `edge` is the table's outline."""
    short, long = sorted(tabletop)
    fitting = [
        (layout, way)
        for layout in layouts_for(len(seated), size)
        for way in ((long, short), (short, long))
        if all(needed <= room for needed, room in zip(size_of(layout), way))
    ]
    layout, way = fitting[0]
    assert plan == seats_for(len(seated))
    assert seated == [layout[place] for place in plan], "a mat isn't where the plan has it"

    mats = bounds([rect for rect, _ in seated])
    assert edge[2:] == way and bounds([mats, edge]) == edge, "a mat is off the table"
    assert all(2 * mats[i] + mats[i + 2] == 2 * edge[i] + edge[i + 2] for i in (0, 1)), "they're off center"
    assert bounds([edge, view]) == view, "the picture cuts off the table"

    # Nothing lies on the strip from a mat to its guest's edge of the table.
    for (x, y, w, h), facing in seated:
        left, top, right, bottom = {
            "down": (x, y + h, x + w, math.inf),
            "up": (x, -math.inf, x + w, y),
            "right": (x + w, y, math.inf, y + h),
        }[facing]
        assert not any(a < right and left < a + c and b < bottom and top < b + d for (a, b, c, d), _ in seated)


def span(points):
    return max(max(axis) - min(axis) for axis in zip(*points))


def check(party):
    guests, folder, size, tabletop, nib = party.guests, party.folder, party.paper_size, party.tabletop, party.widest_pen
    widths = dict.fromkeys(PENS, party.nib) | party.pens
    print("dosa", *map(repr, guests), *party.options)
    listing = party.run()
    rows = [row.split() for row in listing]
    assert sorted(os.listdir(folder)) == sorted(row[0] for row in rows) and len(rows) == party.count + 1

    table = xml.parse(f"{folder}/table.svg").getroot()
    pictured = set(read_strokes(table, widths))
    rects = [read_rect(rect) for rect in table.findall(SVG + "rect")]
    edge = rects.pop() if tabletop else None
    mats, seated, lines = [], [], []
    for guest, row, rect in zip(guests, rows[:-1], rects, strict=True):
        # Rule 6.
        root = xml.parse(f"{folder}/{row[0]}").getroot()
        page = units(root.get("width")), units(root.get("height"))
        assert tuple(sorted(page)) == size and tuple(map(units, root.get("viewBox").split())) == (0, 0, *page)
        assert root.findtext(SVG + "title") == guest
        strokes = read_strokes(root, widths)
        assert {pen for pen, _ in strokes} >= {"coffee", "steel", "chutney"}
        assert all(0 <= x <= page[0] and 0 <= y <= page[1] for _, points in strokes for x, y in points)
        texts = list(root.iter(SVG + "text"))
        check_place(guest, strokes, [text.text for text in texts], must_be_upright=bool(tabletop))
        for text in texts:
            check_typeset(text, strokes, page, nib)
            assert not tabletop or re.search(r"rotate\(-?0\)", text.get("transform")), "a name isn't upright"
        assert all(direction == direction_of(guest) for _, direction in read_lines(root)), "a name reads backward"
        lines += read_lines(root)
        mat, facing = lay_on_table(strokes, page, rect, pictured)
        mats.append(mat)
        seated.append((rect, facing))
    assert read_lines(table) == lines, "a name reads differently in the picture of the table"

    if tabletop:
        plan = party.run("--plan")
        files, places = zip(*(row.split(maxsplit=1) for row in plan))
        assert list(files) == [row[0] for row in rows] and plan[-1] == listing[-1]
        view = tuple(map(units, table.get("viewBox").split()))
        check_seating(list(places[:-1]), seated, edge, view, size, tabletop)

    # Rule 3.
    shares = [[points for pen, points in mat if pen in BATTER] for mat in mats]
    inks = [sum(math.dist(*step) for ps in share for step in zip(ps, ps[1:])) for share in shares]
    assert max(inks) <= 1.1 * min(inks), inks
    assert all(abs(ink / 100_000 - float(row[1])) < 0.01 for ink, row in zip(inks, rows))

    assert all(any(points[0] != points[-1] for points in share) for share in shares)
    batter = [points for share in shares for points in share]
    line = chain([points for points in batter if points[0] != points[-1]])
    pores = [points for points in batter if points[0] == points[-1]]
    dishes = [points for mat in mats for pen, points in mat if pen not in BATTER]
    check_spiral(line)
    check_room([line] + pores, dishes, nib)
    assert pores, "there's no lace"
    for ring in pores:
        check_hole(ring, nib)
    check_plate(line, mats[0])
    for mat in mats:
        check_bowl(line, mat, nib)


PARTIES = [
    Party(6, seed=1),
    Party(1, seed=2),
    Party(2, seed=3, paper="a5", nib=150),
    Party(5, seed=4, paper="letter", nib=300),
    Party(7, seed=5, paper="450x300", nib=400),
    Party(13, seed=6, nib=250),
    Party(5, seed=7, names=ALPHABET),
    Party(7, seed=8, names=SCRIPTS),
    Party(16, seed=9, paper="a3", nib=300, names=SCRIPTS),
    Party(6, seed=14, names=DIRECTIONS),
    Party(4, seed=15, names=HYPHENS),
    # These dosas are thin enough for a bowl to fit between two turns.
    Party(10, seed=505, names=["Jo"]),
    Party(3, seed=100, nib=400, names=["Jo"]),
    *map(parties.on_any_paper, range(100, 112)),
    # On this paper, the head's mat sticks out past both rows.
    Party(3, seed=10, paper="150x400", nib=150, names=["Jo"], tabletop=[55000, 40000]),
    # Meera's bowl is centered midway between two hundredths, and still has to close.
    Party(3, seed=5, names=["Amma", "Appa", "Meera"], tabletop=[180000, 90000]),
    *map(parties.at_any_table, range(600, 612)),
    Party(2, seed=11, names=SCRIPTS, pens={"coffee": 80}),
    # Spaced for the nib, these would run the turns together, blot the lace or reach the batter.
    Party(2, seed=12, nib=100, pens={"crisp": 300, "coffee": 30}),
    Party(3, seed=13, nib=10, names=["Jo"], tabletop=[180000, 90000], pens={"steel": 350, "cream": 100}),
    *map(parties.with_any_pens, range(1100, 1103)),
]

if not __debug__:
    sys.exit("this script needs its assertions")
if __name__ == "__main__":
    for party in PARTIES:
        check(party)
