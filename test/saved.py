"""Reads the files that a run saved, and lays each placemat where table.svg shows it.

A stroke is (pen, points), and a rectangle is (left, top, width, height). Lengths are in hundredths
of a millimeter.
"""
import collections
import xml.etree.ElementTree as xml

from parties import units

SVG = "{http://www.w3.org/2000/svg}"

# `widths` has (pen, width) for each layer, and `texts` has the element for each line that's in a font.
File = collections.namedtuple("File", "title page view widths strokes rects texts")

# `file.strokes` are on the page, and `strokes` are the same ones once the mat is laid in `rect`.
Mat = collections.namedtuple("Mat", "guest file rect facing strokes")


def file_names(listing):
    return [row.split()[0] for row in listing]


def read(party, listing):
    """Returns the picture of the table, and each guest's mat."""
    picture = read_file(f"{party.folder}/table.svg")
    pictured = set(picture.strokes)
    rects = picture.rects[:-1] if party.tabletop else picture.rects  # The tabletop's outline comes last.
    mats = []
    for guest, name, rect in zip(party.guests, file_names(listing)[:-1], rects, strict=True):
        file = read_file(f"{party.folder}/{name}")
        strokes, facing = lay_on_table(file.strokes, file.page, rect, pictured)
        mats.append(Mat(guest, file, rect, facing, strokes))
    return picture, mats


def read_file(path):
    root = xml.parse(path).getroot()
    layers = list(root.iter(SVG + "g"))
    return File(
        title=root.findtext(SVG + "title"),
        page=(units(root.get("width")), units(root.get("height"))),
        view=tuple(map(units, root.get("viewBox").split())),
        widths=[(layer.get("id"), units(layer.get("stroke-width"))) for layer in layers],
        strokes=[(layer.get("id"), read_points(path)) for layer in layers for path in layer.iter(SVG + "path")],
        rects=[read_rect(rect) for rect in root.findall(SVG + "rect")],
        texts=list(root.iter(SVG + "text")),
    )


def read_points(path):
    return tuple(tuple(map(units, word.lstrip("ML").split(","))) for word in path.get("d").split())


def read_rect(rect):
    return tuple(units(rect.get(key)) for key in ("x", "y", "width", "height"))


def lay_on_table(strokes, page, rect, pictured):
    """Turns a placemat until it's what the picture of the table shows in its place.

    Returns its strokes there, and the way that the foot of its page faces.
    """
    left, top, width, height = rect
    for facing in ("down", "left", "up", "right"):
        moved = [(pen, tuple((x + left, y + top) for x, y in points)) for pen, points in strokes]
        if page == (width, height) and pictured.issuperset(moved):
            return moved, facing
        strokes = [(pen, tuple((page[1] - y, x) for x, y in points)) for pen, points in strokes]
        page = page[::-1]
    raise AssertionError("a placemat isn't in the picture of the table")
