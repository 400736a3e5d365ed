"""The tests' own model of where --table lays the mats.

It follows "Seating everyone at your table" in README.md, and shares nothing with the program. A
rectangle is (left, top, width, height), in hundredths of a millimeter.
"""


def layouts_for(count, size):
    """The layouts that a party may have, best first. Each gives the rectangle and the facing of every place."""
    short, long = size
    if count == 1:
        return [{"near row, 1 from the left": ((0, 0, long, short), "down")}]
    layouts = []
    for width, depth in [(long, short)] * (count <= 7) + [(short, long)]:
        places = {}
        for i in range(count // 2):
            places[f"near row, {i + 1} from the left"] = (i * width, 0, width, depth), "down"
            places[f"far row, {i + 1} from the left"] = (i * width, -depth, width, depth), "up"
        if count % 2:
            places["head"] = (count // 2 * width, -long // 2, short, long), "right"
        layouts.append(places)
    return layouts


def seats_for(count):
    """The guests' places, clockwise from the first's."""
    numbers = range(1, max(count // 2, 1) + 1)
    around = [f"near row, {i} from the left" for i in reversed(numbers)]
    if count > 1:
        around += [f"far row, {i} from the left" for i in numbers] + ["head"] * (count % 2)
    first = (len(numbers) - 1) // 2
    return around[first:] + around[:first]


def bounds(rects):
    left, top = min(x for x, _, _, _ in rects), min(y for _, y, _, _ in rects)
    return left, top, max(x + w for x, _, w, _ in rects) - left, max(y + h for _, y, _, h in rects) - top


def size_of(layout):
    return bounds([rect for rect, _ in layout.values()])[2:]
