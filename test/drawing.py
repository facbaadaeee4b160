#!/usr/bin/env python3
# Runs the built program, $PROGRAM, on random boats and on a very large one. It follows each wire of
# the drawing by its coordinates, as a reader's eye would, and compares what it finds with the list.
import os
import random
import re
import subprocess
import xml.etree.ElementTree as ElementTree

RGB = {"brown": "#8b4a21", "blue": "#2470e0", "red": "#e02b27", "white": "#ffffff",
       "black": "#23262b", "gray": "#9aa0a6", "green": "#1f9d48", "yellow": "#ffd91a"}


def random_plan(rng, boxes, lamps, max_switches):
    lines = ["box " + " ".join(f"b{n}" for n in range(boxes)), "color switched red/white"]
    lines.append("supply in b0" + rng.choice(["", "", " unearthed"]))
    routes = [(rng.randrange(max(n - 6, 0), n), n) for n in range(1, boxes)]
    routes += [rng.sample(range(boxes), 2) for _ in range(boxes // 4)]
    for n, (a, b) in enumerate(routes):
        cores = rng.choice(["", "cores 2+E", "cores 4+E", "cores 6+E", "cores 3"])
        lines.append(f"cable c{n} from b{a} to b{b} {cores} length {rng.randint(1, 9)}")
    for lamp in range(lamps):
        names = [f"s{lamp}.{n}" for n in range(rng.randint(1, max_switches))]
        lines += [f"switch {name} in b{rng.randrange(boxes)}" for name in names]
        places = " ".join(f"b{n}" for n in rng.sample(range(boxes), min(rng.randint(1, 2), boxes)))
        lines.append(f"lamp l{lamp} in {places} by {' '.join(names)}")
    return "\n".join(lines)


def listed_joints(listing):
    boxes = {}
    for section in listing.split("\n\n")[2:]:
        title, *lines = section.splitlines()
        rows = [re.split(r"  +", line.strip()) for line in lines if line != "  nothing to connect"]
        boxes[title.removeprefix("Box ")] = sorted(
            (net if connector == "direct" else f"{connector} {net}",
             sorted((end, [RGB[name] for name in color.split("/")]) for end in ends.split(", ")))
            for connector, net, color, ends in rows)
    return boxes


def of_class(parent, name):
    return [node for node in parent.iter() if name in node.get("class", "").split()]


def ends_of(path):
    (_, first), *rest = [(letter, [int(n) for n in numbers.split()])
                         for letter, numbers in re.findall(r"([MHCA])([-\d ]+)", path)]
    x, y = first
    for letter, numbers in rest:
        x, y = (numbers[0], y) if letter == "H" else numbers[-2:]
    return [tuple(first), (x, y)]


def span(rect, start, size):
    return int(rect.get(start)), int(rect.get(start)) + int(rect.get(size))


# The name of the core or the terminal at each point where a wire can enter a part.
def terminals(box):
    names = {}
    for part in of_class(box, "part"):
        [body] = of_class(part, "sheath") + of_class(part, "body")
        top, bottom = span(body, "y", "height")
        for tag in of_class(part, "tag"):
            point = (min(span(body, "x", "width"), key=abs), sum(span(tag[0], "y", "height")) // 2)
            assert top < point[1] < bottom and point not in names
            note = " (MISSING)" if "missing" in tag.get("class") else ""
            names[point] = f"{of_class(part, 'name')[0].text}:{tag[1].text}{note}"
    return names


def drawn_joints(box):
    names, joints = terminals(box), []
    for joint in of_class(box, "joint"):
        holes = {(int(s.get("cx")), int(s.get("cy"))) for s in of_class(joint, "screw")}
        wires, ends = of_class(joint, "wire"), []
        assert len(wires) == max(len(holes), 1)
        for x, y in holes:
            [connector] = of_class(joint, "connector")
            (left, right), (top, bottom) = span(connector, "x", "width"), span(connector, "y", "height")
            assert left < x < right and top < y < bottom
        for wire in wires:
            paths = of_class(wire, "insulation") + of_class(wire, "stripe")
            for point in ends_of(paths[0].get("d")):
                if point in holes:
                    holes.remove(point)
                else:
                    ends.append((names.pop(point), [path.get("stroke") for path in paths]))
        assert not holes, "a connector has a hole with no wire"
        joints.append((of_class(joint, "caption")[0].text, sorted(ends)))
    assert not names, f"no wire leads to {names}"
    return sorted(joints)


def check(plan):
    ran = subprocess.run([os.environ["PROGRAM"], "-", "--svg", "boat.svg"],
                         input=plan, capture_output=True, text=True)
    assert ran.returncode == int("MISSING" in ran.stdout), ran.stderr
    boxes = of_class(ElementTree.parse("boat.svg").getroot(), "box")
    drawn = {of_class(box, "title")[0].text: drawn_joints(box) for box in boxes}
    assert drawn == listed_joints(ran.stdout), plan


for seed in range(100):
    check(random_plan(random.Random(seed), boxes=1 + seed % 10, lamps=1 + seed % 4, max_switches=4))
check(random_plan(random.Random(0), boxes=150, lamps=50, max_switches=7))
