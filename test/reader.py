"""Reads the name on a placemat from its strokes, as a guest would.

It knows roughly what capitals look like, and nothing of the program's own alphabet. Points are
complex numbers here, with y pointing down.
"""
import functools

# Each pair of digits is a point on a grid from 0 to 4, and a comma lifts the pen.
SHAPES = {
    "A": "04 20 44, 13 33", "B": "02 32 41 30 00 04 34 43 32", "C": "40 10 01 03 14 44",
    "D": "00 04 24 43 41 20 00", "E": "40 00 04 44, 02 32", "F": "40 00 04, 02 32",
    "G": "40 10 01 03 14 34 43 42 22", "H": "00 04, 40 44, 02 42", "I": "20 24",
    "J": "40 43 34 14 03", "K": "00 04, 40 02, 12 44", "L": "00 04 44", "M": "04 00 23 40 44",
    "N": "04 00 44 40", "O": "10 01 03 14 34 43 41 30 10", "P": "04 00 30 41 32 02",
    "Q": "10 01 03 14 34 43 41 30 10, 23 44", "R": "04 00 30 41 32 02, 22 44",
    "S": "40 10 01 43 34 04", "T": "00 40, 20 24", "U": "00 03 14 34 43 40", "V": "00 24 40",
    "W": "00 14 21 34 40", "X": "00 44, 40 04", "Y": "00 22 40, 22 24", "Z": "00 40 04 44",
    "1": "01 40 44", "2": "01 10 30 41 04 44", "3": "00 30 41 22 43 34 04", "4": "34 30 03 43",
    "5": "40 00 02 32 43 34 04", "6": "30 11 03 14 34 43 32 02", "7": "00 40 14",
    "8": "12 01 10 30 41 32 12 03 14 34 43 32", "9": "14 33 41 30 10 01 12 42",
    "&": "44 11 20 31 03 14 24 42", "-": "02 42", ".": "24 24",
}


def sampled(strokes):
    """Returns points along the strokes, about a third of a grid square apart."""
    points = set()
    for stroke in strokes:
        for a, b in zip(stroke, stroke[1:]):
            for i in range(17):
                point = 3 * (a + (b - a) * i / 16)
                points.add(complex(round(point.real), round(point.imag)))
    return frozenset(points)


TEMPLATES = {
    letter: sampled([complex(int(x), int(y)) for x, y in part.split()] for part in shape.split(","))
    for letter, shape in SHAPES.items()
}


@functools.cache
def miss(point, others):
    return min(abs(point - other) for other in others) ** 2


def unlikeness(ones, others):
    return sum(miss(one, others) for one in ones) / len(ones)


def extent(strokes, axis):
    places = [getattr(point, axis) for stroke in strokes for point in stroke]
    return min(places), max(places)


def groups(strokes, axis, slack):
    """Splits the strokes wherever there's more than `slack` of bare paper along an axis."""
    found, end = [], None
    for stroke in sorted(strokes, key=lambda stroke: extent([stroke], axis)):
        low, high = extent([stroke], axis)
        if not found or low > end + slack:
            found.append([])
            end = high
        found[-1].append(stroke)
        end = max(end, high)
    return found


def read_letter(strokes, top, height):
    left, right = extent(strokes, "real")
    width = max(right - left, height / 5)
    fitted = sampled(
        [complex(2 + 4 * (p.real - (left + right) / 2) / width, 4 * (p.imag - top) / height) for p in stroke]
        for stroke in strokes
    )
    scores = {
        letter: unlikeness(fitted, shape) + unlikeness(shape, fitted) for letter, shape in TEMPLATES.items()
    }
    best = min(scores, key=scores.get)
    return best if scores[best] < 3 else "?"


def read(strokes):
    """Returns each line of an upright name. A letter with any accent above it is followed by ^."""
    height = max(high - low for low, high in (extent([stroke], "imag") for stroke in strokes))
    lines, accents = [], []
    for row in groups(strokes, "imag", height / 50):
        top, bottom = extent(row, "imag")
        if bottom - top < height / 2:
            accents += row
            continue
        line, end = "", None
        for letter in groups(row, "real", height / 8):
            left, right = extent(letter, "real")
            if line and left - end > 0.55 * height:
                line += " "
            line += read_letter(letter, top, bottom - top)
            if any(left - 1 <= sum(extent([mark], "real")) / 2 <= right + 1 for mark in accents):
                line += "^"
            end = right
        lines.append(line)
        accents = []
    assert not accents, "there's a stray mark under the name"
    return lines
