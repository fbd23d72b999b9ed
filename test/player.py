"""Plays an animated SVG as a browser would, and lists what's in view, and where, in each frame."""
import bisect
import collections
import re
import xml.etree.ElementTree as tree


class Animation:
    def __init__(self, element):
        self.times = [float(time) for time in element.get("keyTimes").split(";")]
        self.values = element.get("values").split(";")
        self.is_discrete = element.get("calcMode") == "discrete"
        self.seconds = float(element.get("dur").removesuffix("s"))
        assert len(self.times) == len(self.values) and self.times == sorted(self.times)
        assert self.times[0] == 0 and self.times[-1] <= 1
        assert self.is_discrete or self.times[-1] == 1
        assert element.get("repeatCount") == "indefinite"

    def value(self, now):
        at = bisect.bisect_right(self.times, now) - 1
        if self.is_discrete:
            return self.values[at]
        share = (now - self.times[at]) / (self.times[at + 1] - self.times[at])
        return float(self.values[at]) + share * (float(self.values[at + 1]) - float(self.values[at]))


class Node:
    """An element of the file, with its animations."""

    def __init__(self, element, can_be_hidden=False):
        self.tag = element.tag.rpartition("}")[2]
        self.attributes = element.attrib
        self.text = element.text or ""
        self.animations = {each.get("attributeName"): Animation(each) for each in element if each.get("keyTimes")}
        self.text += "".join(each.tail or "" for each in element if each.get("keyTimes"))

        # A browser shows a visible child through a hidden parent, and this player doesn't.
        switches = "visibility" in self.attributes or "visibility" in self.animations
        assert not (switches and can_be_hidden)
        self.children = [Node(each, can_be_hidden or switches) for each in element if not each.get("keyTimes")]

    def walk(self):
        yield self
        for child in self.children:
            yield from child.walk()

    def value(self, attribute, now):
        if now is not None and attribute in self.animations:
            return self.animations[attribute].value(now)
        return self.attributes.get(attribute)

    def is_shown(self, now):
        return self.value("visibility", now) != "hidden" and self.value("display", now) != "none"


class Shape:
    """A node as it's seen at one moment. Its x and y are measured from the picture's corner."""

    def __init__(self, node, now, x=0.0, y=0.0):
        self.tag, self.kind, self.path = node.tag, node.attributes.get("class"), node.attributes.get("d")
        self.fill, self.width = node.value("fill", now), float(node.value("width", now) or 0)
        shift = node.value("transform", now) or 0.0
        right, down = (shift, 0) if isinstance(shift, float) else shift.removeprefix("translate(")[:-1].split()
        x, y = x + float(right), y + float(down)
        self.x, self.y = x + float(node.attributes.get("x", 0)), y + float(node.attributes.get("y", 0))
        self.children = [Shape(each, now, x, y) for each in node.children if each.is_shown(now)]
        self.words = node.text + "".join(child.words for child in self.children) if node.tag != "g" else ""
        self.inside = [shape for child in self.children for shape in [child, *child.inside]]

    def of_kind(self, kind):
        return [shape for shape in self.inside if shape.kind == kind]

    def of_tag(self, tag):
        return [shape for shape in self.inside if shape.tag == tag]

    def texts(self):
        return [shape.words for shape in self.of_tag("text")]


class Film:
    def __init__(self, svg):
        self.root = Node(tree.fromstring(svg))
        assert all(node.tag != "script" for node in self.root.walk())
        animations = [each for node in self.root.walk() for each in node.animations.values()]
        (self.seconds,) = {each.seconds for each in animations}  # Otherwise they'd drift apart.

        # Nothing switches or changes speed between two key times, so one frame from each interval
        # shows it all. These are shares of the way through.
        times = sorted({time for each in animations for time in each.times} | {1.0})
        self.intervals = list(zip(times, times[1:]))

    def at(self, now):
        return Shape(self.root, now)

    def still(self):
        """What a viewer that can't animate shows."""
        return Shape(self.root, None)


def seeded_losses(film):
    """Reads what a seed lost from the wrecks, and checks that no two lanes disagree on a parcel's fate."""
    fates = {}
    for lane in (node for node in film.root.children if node.attributes.get("class") == "lane"):
        copies = collections.Counter()
        for flight in lane.children:
            for node in flight.walk():
                if (kind := node.attributes.get("class")) in ("envelope", "receipt"):
                    label = next(each.text for each in node.walk() if each.tag == "text")
                    number = int(re.findall(r"\d+", "0 " + label)[-1])
                    copies[kind, number] += 1
                    is_lost = len(flight.children) == 2
                    assert fates.setdefault((kind, number, copies[kind, number]), is_lost) == is_lost
    return {parcel for parcel, is_lost in fates.items() if is_lost}
