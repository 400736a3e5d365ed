"""Measures what the built program saves against the rules in NOTES.md.

It shares nothing with the program, and works from the saved paths alone. Lengths are in hundredths
of a millimeter. `check` lists the checks, and each one names its rules.
"""
import cmath
import collections
import math
import os
import re
import unicodedata

import reader
import saved
from layouts import bounds, layouts_for, seats_for, size_of
from parties import PENS, units

BATTER = ("cream", "golden", "crisp")


def check(party):
    print("dosa", *map(repr, party.guests), *party.options)
    listing = party.run()
    check_folder(party, listing)
    picture, mats = saved.read(party, listing)
    nib = party.widest_pen

    line = check_unbroken(mats)
    check_spiral(line)
    check_room([line] + rings_of(mats), dishes_of(mats), nib)
    check_shares(mats, listing)
    check_plate(line, mats[0].strokes)
    check_lace(rings_of(mats), nib)
    check_widths([picture] + [mat.file for mat in mats], party)
    check_directions(mats, picture)
    for mat in mats:
        check_page(mat, party.paper_size)
        check_place(mat.guest, mat.file, must_be_upright=bool(party.tabletop))
        for text in mat.file.texts:
            check_typeset(text, mat.file.strokes, mat.file.page, nib)
        check_bowl(line, mat.strokes, nib)

    if party.tabletop:
        plan = party.run("--plan")
        check_plan(plan, listing)
        check_seating(party, plan, mats, picture)
        check_everyone_can_sit(mats)


def check_unbroken(mats):
    """Rule 1: joined end to start, the open strokes of batter make a single line, which is returned."""
    strokes = [points for mat in mats for points in batter_on(mat) if not is_closed(points)]
    by_start = {points[0]: points for points in strokes}
    assert len(by_start) == len(strokes), "the line forks"
    starts = set(by_start) - {points[-1] for points in strokes}
    assert len(starts) == 1, f"the line is in {len(starts)} parts"
    line = list(starts)
    while line[-1] in by_start:
        line.extend(by_start.pop(line[-1])[1:])
    assert not by_start
    return line


def check_spiral(line):
    """Rule 1: the line goes around its start at least three times, and never far backward."""
    angles = [math.atan2(y - line[0][1], x - line[0][0]) for x, y in line[1:]]
    turns = most = 0
    for before, after in zip(angles, angles[1:]):
        turns += math.remainder(after - before, math.tau) / math.tau
        most = max(most, turns)
        assert turns > most - 0.05, "the line turns back"
    assert turns >= 3, "the line isn't a spiral"


def check_room(batter, dishes, nib):
    """Rules 2 and 5: half a nib of paper between strokes of batter, and none touches a dish."""
    longest = max(math.dist(*step) for points in batter for step in zip(points, points[1:]))
    assert longest < 1.5 * nib, "a step could jump over another stroke"
    cell = 1.5 * nib + longest
    steps = collections.defaultdict(list)
    for number, points in enumerate(batter):
        for i, (a, b) in enumerate(zip(points, points[1:])):
            steps[a[0] // cell, a[1] // cell].append((number, i, a, b))

    def near(point):
        column, row = point[0] // cell, point[1] // cell
        return [s for x in (-1, 0, 1) for y in (-1, 0, 1) for s in steps.get((column + x, row + y), ())]

    for number, points in enumerate(batter):
        for i, point in enumerate(points):
            for other, j, a, b in near(point):
                if other != number or (number == 0 and abs(i - j) > 13):
                    assert distance_to_step(point, a, b) >= 1.5 * nib, f"crowded at {point}"
    for points in dishes:
        for point in along(points, nib / 4):
            assert all(distance_to_step(point, a, b) > nib for _, _, a, b in near(point)), point


def check_shares(mats, listing):
    """Rule 3: the shares are fair and are as listed, and the line itself reaches everyone."""
    shares = [batter_on(mat) for mat in mats]
    inks = [sum(math.dist(*step) for ps in share for step in zip(ps, ps[1:])) for share in shares]
    assert max(inks) <= 1.1 * min(inks), inks
    assert all(abs(ink / 100_000 - float(row.split()[1])) < 0.01 for ink, row in zip(inks, listing))
    assert all(any(not is_closed(points) for points in share) for share in shares)


def check_plate(line, host_strokes):
    """Rule 4: most of a steel circle shows around the start of the line, and it's small."""
    steel = [point for pen, points in host_strokes if pen == "steel" for point in points]
    start = line[0]
    inner = min(math.dist(point, start) for point in steel)
    rim = [point for point in steel if math.dist(point, start) < 2 * inner]
    sectors = {math.atan2(y - start[1], x - start[0]) // (math.tau / 24) for x, y in rim}
    assert len(sectors) >= 20, "the plate is hidden"
    assert span(line) >= 5 * span(rim), "the plate isn't small"


def check_typeset(text, strokes, page, nib):
    """Rules 5 and 6: whatever the font, a line of text is on the page, and no stroke touches it."""
    assert text.get("text-anchor") == "middle"
    assert text.get("lengthAdjust") == "spacingAndGlyphs", "the font decides how wide a name is"
    half, size = units(text.get("textLength")) / 2, units(text.get("font-size"))
    x, y, degrees = re.fullmatch(r"translate\((.+) (.+)\) rotate\((.+)\)", text.get("transform")).groups()
    middle, rightward = complex(units(x), units(y)), cmath.rect(1, math.radians(float(degrees)))
    top, bottom = -size, 0.3 * size
    for corner in (middle + rightward * complex(x, y) for x in (-half, half) for y in (top, bottom)):
        assert 0 <= corner.real <= page[0] and 0 <= corner.imag <= page[1], "a name is off the page"
    for point in (point for _, points in strokes for point in along(points, nib / 2)):
        at = (complex(*point) - middle) / rightward
        assert max(abs(at.real) - half, top - at.imag, at.imag - bottom) > nib / 2, "a name is drawn over"


def check_page(mat, paper_size):
    """Rule 6: the guest's file has the paper's true size and the dishes' pens, and nothing is off the page."""
    page, strokes = mat.file.page, mat.file.strokes
    assert tuple(sorted(page)) == paper_size and mat.file.view == (0, 0, *page)
    assert mat.file.title == mat.guest
    assert {pen for pen, _ in strokes} >= {"coffee", "steel", "chutney"}
    assert all(0 <= x <= page[0] and 0 <= y <= page[1] for _, points in strokes for x, y in points)


def check_place(guest, file, must_be_upright):
    """Rules 6 and 12: there's a bowl of chutney and a tumbler of coffee, and the letters spell the name."""
    pens = collections.defaultdict(list)
    for pen, points in file.strokes:
        pens[pen].append([complex(*point) for point in points])

    def middle(stroke):
        return sum(stroke[:-1]) / (len(stroke) - 1)

    # The closed steel strokes are the bowl and the tumbler's mouth.
    chutney = [point for stroke in pens["chutney"] for point in stroke]
    closed = [stroke for stroke in pens["steel"] if stroke[0] == stroke[-1]]
    bowl, mouth = sorted(closed, key=lambda stroke: abs(middle(stroke) - chutney[0]))
    center = middle(bowl)
    radius = min(abs(point - center) for point in bowl)
    assert all(abs(point - center) < radius for point in chutney), "the chutney is spilled"

    # The name is level with the davara's straight lip, and reads with the tumbler standing up.
    a, b = max((s for s in pens["steel"] if len(s) == 2), key=lambda s: abs(s[0] - s[1]))
    foot = (a + b) / 2
    rightward = b - a if ((middle(mouth) - foot) / (b - a)).imag < 0 else a - b
    if must_be_upright:
        assert rightward.real > 0 and rightward.imag == 0, "a tumbler isn't upright"
        assert all(re.search(r"rotate\(-?0\)", text.get("transform")) for text in file.texts), "a name isn't upright"
    upright = [
        [(point - foot) / rightward * abs(rightward) for point in stroke]
        for stroke in pens["coffee"]
        if abs(stroke[0] - center) > radius
    ]
    name = [stroke for stroke in upright if abs(stroke[0].real) > abs(rightward) / 2]
    assert len(name) < len(upright), "the tumbler is empty"
    if file.texts:
        assert not name and spells([text.text for text in file.texts], guest)
        return
    spelled = unicodedata.normalize("NFD", guest.upper())
    expected = "".join("^" if unicodedata.combining(char) else char for char in spelled)
    lines = reader.read(name)
    assert spells(lines, expected), (guest, lines)


def spells(lines, name):
    """A line ends at a space, or with a hyphen that's either added or the name's own."""
    earlier = [re.escape(line) + ("?" if line.endswith("-") else " ") for line in lines[:-1]]
    return re.fullmatch("".join(earlier) + re.escape(lines[-1]), name)


def check_bowl(line, strokes, nib):
    """Rule 7: the line passes close behind the bowl, and a later turn passes behind it too."""
    start = complex(*line[0])
    chutney = next(complex(*points[0]) for pen, points in strokes if pen == "chutney")
    rings = [[complex(*p) for p in ps[1:]] for pen, ps in strokes if pen == "steel" and ps[0] == ps[-1]]
    bowl = min(rings, key=lambda ring: abs(ring[0] - chutney))
    center = sum(bowl) / len(bowl)
    radius = abs(bowl[0] - center)

    # Seen from the bowl's center, with the plate straight to the left.
    outward = (center - start) / abs(center - start)
    points = [(complex(*point) - center) / outward for point in line]
    turns = sum((a.imag < 0) - (b.imag < 0) for a, b in zip(points, points[1:]) if a.real > 0)
    assert turns >= 2, f"only {turns} turns pass behind a bowl"
    nearest = min(abs(point) for point in points if point.real > 0)
    assert nearest < 1.5 * radius + 2 * nib, "the line ignores a bowl"


def check_lace(rings, nib):
    """Rule 9: there's lace, and each of its rings is open."""
    assert rings, "there's no lace"
    for ring in rings:
        check_hole(ring, nib)


def check_hole(ring, nib):
    """Rule 9: a round spot, a quarter of a nib across, fits on the bare paper inside the ring."""
    steps = list(zip(ring, ring[1:]))

    def is_bare(point):
        return all(distance_to_step(point, a, b) >= nib / 2 + nib / 8 for a, b in steps)

    def is_inside(point):
        at = complex(*point)
        return abs(sum(cmath.phase((complex(*b) - at) / (complex(*a) - at)) for a, b in steps)) > math.pi

    # A ring may be dented, so places all over it are tried, from its middle outward.
    offsets = sorted((i / 40 for i in range(-20, 21)), key=abs)
    xs, ys = ((min(axis), max(axis) - min(axis)) for axis in zip(*ring))
    places = ((xs[0] + (0.5 + x) * xs[1], ys[0] + (0.5 + y) * ys[1]) for x in offsets for y in offsets)
    assert any(is_bare(place) and is_inside(place) for place in places), f"a blot at {ring[0]}"


def check_folder(party, listing):
    """Rule 10: the folder has just the listed files, which are a mat for each guest and the picture."""
    assert sorted(os.listdir(party.folder)) == sorted(saved.file_names(listing))
    assert len(listing) == party.count + 1


def check_plan(plan, listing):
    """Rule 11: the plan lists the files that were saved, and gives the same size."""
    assert saved.file_names(plan) == saved.file_names(listing) and plan[-1] == listing[-1]


def check_seating(party, plan, mats, picture):
    """Rule 11: each mat is where the plan has it, in the first layout that fits, centered on the table."""
    short, long = sorted(party.tabletop)
    fitting = [
        (layout, way)
        for layout in layouts_for(party.count, party.paper_size)
        for way in ((long, short), (short, long))
        if all(needed <= room for needed, room in zip(size_of(layout), way))
    ]
    layout, way = fitting[0]
    places = [row.split(maxsplit=1)[1] for row in plan[:-1]]
    assert places == seats_for(party.count)
    seated = [(mat.rect, mat.facing) for mat in mats]
    assert seated == [layout[place] for place in places], "a mat isn't where the plan has it"

    block, edge = bounds([mat.rect for mat in mats]), picture.rects[-1]
    assert edge[2:] == way and bounds([block, edge]) == edge, "a mat is off the table"
    assert all(2 * block[i] + block[i + 2] == 2 * edge[i] + edge[i + 2] for i in (0, 1)), "they're off center"
    assert bounds([edge, picture.view]) == picture.view, "the picture cuts off the table"


def check_everyone_can_sit(mats):
    """Rule 12: nothing lies on the strip from a mat to its guest's edge of the table."""
    rects = [mat.rect for mat in mats]
    for mat in mats:
        x, y, w, h = mat.rect
        left, top, right, bottom = {
            "down": (x, y + h, x + w, math.inf),
            "up": (x, -math.inf, x + w, y),
            "right": (x + w, y, math.inf, y + h),
        }[mat.facing]
        assert not any(a < right and left < a + c and b < bottom and top < b + d for a, b, c, d in rects)


def check_widths(files, party):
    """Rule 14: each layer has its pen's width."""
    expected = dict.fromkeys(PENS, party.nib) | party.pens
    assert all(width == expected[pen] for file in files for pen, width in file.widths), "a pen has the wrong width"


def check_directions(mats, picture):
    """Rule 16: a name reads the way that its first letter does, on its mat and in the picture."""
    for mat in mats:
        assert all(way == direction_of(mat.guest) for _, way in lines_in(mat.file)), "a name reads backward"
    lines = [line for mat in mats for line in lines_in(mat.file)]
    assert lines_in(picture) == lines, "a name reads differently in the picture of the table"


def direction_of(guest):
    first = next((char for char in guest if char.isalpha()), "A")
    return "rtl" if unicodedata.bidirectional(first) in ("R", "AL") else "ltr"


def lines_in(file):
    return [(text.text, text.get("direction", "ltr")) for text in file.texts]


def batter_on(mat):
    return [points for pen, points in mat.strokes if pen in BATTER]


def rings_of(mats):
    return [points for mat in mats for points in batter_on(mat) if is_closed(points)]


def dishes_of(mats):
    """Returns all the strokes that aren't batter, so those of the names and the plate too."""
    return [points for mat in mats for pen, points in mat.strokes if pen not in BATTER]


def is_closed(points):
    return points[0] == points[-1]


def distance_to_step(point, a, b):
    x, y = b[0] - a[0], b[1] - a[1]
    t = min(max(((point[0] - a[0]) * x + (point[1] - a[1]) * y) / (x * x + y * y or 1), 0), 1)
    return math.dist(point, (a[0] + t * x, a[1] + t * y))


def along(points, step):
    """Returns points all along a stroke, at most `step` apart."""
    found = [points[0]]
    for (x, y), (u, v) in zip(points, points[1:]):
        parts = int(math.dist((x, y), (u, v)) / step) + 1
        found += [(x + (u - x) * i / parts, y + (v - y) * i / parts) for i in range(1, parts + 1)]
    return found


def span(points):
    return max(max(axis) - min(axis) for axis in zip(*points))
