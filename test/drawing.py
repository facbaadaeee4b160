#!/usr/bin/env python3
# Runs the built program, $PROGRAM, on random boats and on a very large one. It follows each wire of
# the drawing by its coordinates, as a reader's eye would, and compares what it finds with the list.
# Then it builds the circuit from the drawing alone, contacts and all, and tries the switches.
import collections
import os
import random
import re
import subprocess
import xml.etree.ElementTree as ElementTree

RGB = {"brown": "#8b4a21", "blue": "#2470e0", "red": "#e02b27", "white": "#ffffff",
       "black": "#23262b", "gray": "#9aa0a6", "green": "#1f9d48", "yellow": "#ffd91a"}


def random_plan(rng, boxes, lamps, max_switches):
    lines = ["box " + " ".join(f"b{n}" for n in range(boxes)), "color switched red/white"]
    lines.append("supply in b0" + rng.choice(["", "", " unearthed"]))
    routes = [(rng.randrange(max(n - 6, 0), n), n) for n in range(1, boxes)]
    routes += [rng.sample(range(boxes), 2) for _ in range(boxes // 4)]
    for n, (a, b) in enumerate(routes):
        cores = rng.choice(["", "cores 2+E", "cores 4+E", "cores 6+E", "cores 3"])
        lines.append(f"cable c{n} from b{a} to b{b} {cores} length {rng.randint(1, 9)}")
    for lamp in range(lamps):
        names = [f"s{lamp}.{n}" for n in range(rng.randint(1, max_switches))]
        lines += [f"switch {name} in b{rng.randrange(boxes)}" for name in names]
        places = " ".join(f"b{n}" for n in rng.sample(range(boxes), min(rng.randint(1, 2), boxes)))
        lines.append(f"lamp l{lamp} in {places} by {' '.join(names)}")
    return "\n".join(lines)


def with_power(rng, plan):
    lines = [f"power {rng.choice([12, 24])} fuse {rng.choice([5, 10, 15])}"]
    for line in plan.splitlines():
        keyword, name, *_ = line.split()
        size = rng.choice(["", "", " size 0.75", " size 2.5"]) if keyword == "cable" else ""
        lines += [line + size] + [f"watts {name} {rng.randint(1, 40)}"] * (keyword == "lamp")
    return "\n".join(lines)


# The lines of each section that isn't a box's, by its title.
def listed_tables(listing):
    sections = [section.splitlines() for section in listing.split("\n\n")]
    return {title: [line.strip() for line in lines] for title, *lines in sections if not title.startswith("Box ")}


def listed_joints(listing):
    boxes = {}
    for section in listing.split("\n\n")[len(listed_tables(listing)):]:
        title, *lines = section.splitlines()
        rows = [re.split(r"  +", line.strip()) for line in lines if line != "  nothing to connect"]
        boxes[title.removeprefix("Box ")] = sorted(
            (net if connector == "direct" else f"{connector} {net}",
             sorted((end, [RGB[name] for name in color.split("/")]) for end in ends.split(", ")))
            for connector, net, color, ends in rows)
    return boxes


def of_class(parent, name):
    return [node for node in parent.iter() if name in node.get("class", "").split()]


def ends_of(path):
    (_, first), *rest = [(letter, [int(n) for n in numbers.split()])
                         for letter, numbers in re.findall(r"([MHCAL])([-\d ]+)", path)]
    x, y = first
    for letter, numbers in rest:
        x, y = (numbers[0], y) if letter == "H" else numbers[-2:]
    return [tuple(first), (x, y)]


def span(rect, start, size):
    return int(rect.get(start)), int(rect.get(start)) + int(rect.get(size))


# The name of the core or the terminal at each point where a wire can enter a part.
def terminals(box):
    names = {}
    for part in of_class(box, "part"):
        [body] = of_class(part, "sheath") + of_class(part, "body")
        top, bottom = span(body, "y", "height")
        for tag in of_class(part, "tag"):
            point = (min(span(body, "x", "width"), key=abs), sum(span(tag[0], "y", "height")) // 2)
            assert top < point[1] < bottom and point not in names
            note = " (MISSING)" if "missing" in tag.get("class") else ""
            names[point] = f"{of_class(part, 'name')[0].text}:{tag[1].text}{note}"
    return names


def drawn_joints(box):
    names, joints = terminals(box), []
    for joint in of_class(box, "joint"):
        holes = {(int(s.get("cx")), int(s.get("cy"))) for s in of_class(joint, "screw")}
        wires, ends = of_class(joint, "wire"), []
        assert len(wires) == max(len(holes), 1)
        for x, y in holes:
            [connector] = of_class(joint, "connector")
            (left, right), (top, bottom) = span(connector, "x", "width"), span(connector, "y", "height")
            assert left < x < right and top < y < bottom
        for wire in wires:
            paths = of_class(wire, "insulation") + of_class(wire, "stripe")
            is_missing = any("MISSING" in names.get(point, "") for point in ends_of(paths[0].get("d")))
            assert bool(of_class(wire, "gaps")) == is_missing
            for point in ends_of(paths[0].get("d")):
                if point in holes:
                    holes.remove(point)
                else:
                    ends.append((names.pop(point), [path.get("stroke") for path in paths]))
        assert not holes, "a connector has a hole with no wire"
        joints.append((of_class(joint, "caption")[0].text, sorted(ends)))
    assert not names, f"no wire leads to {names}"
    return sorted(joints)


def distance(point, line):
    point, start, end = (complex(*p) for p in [point, *line])
    along = min(max(((point - start) / (end - start)).real, 0), 1)
    return abs(start + along * (end - start) - point)


# The terminals that a part's symbol is wired to, by the point where each one's lead ends.
def leads(part, names):
    [symbol] = [node for node in part if node.get("transform")]
    left = int(re.fullmatch(r"translate\((\d+) 0\)", symbol.get("transform"))[1])
    return {(int(x), int(y)): names[left, int(y)]
            for path in symbol.findall("{*}path[@class='symbol']")
            for y, x in re.findall(r"M0 (\d+) H(\d+)", path.get("d"))}


# The pairs of terminals that a switch joins as it's drawn, and those that it joins once flipped.
def contacts(part, names):
    studs, pairs = leads(part, names), {"contact": [], "contact open": []}
    for contact in of_class(part, "contact"):
        line = ends_of(contact.get("d"))
        pairs[contact.get("class")].append([studs[point] for point in line])
        for x, y in studs.keys() - line:
            assert all(distance((at, y), line) > 6 for at in range(x + 1)), "it touches a third lead"
    return pairs["contact"], pairs["contact open"]


# An end is a box and a name, as ("door", "switch entry:L1"), and a cable's core has one in each box.
class Circuit:
    def __init__(self, boxes):
        self.joints, self.cores, self.switches, self.loads = [], [], {}, {}
        for title, box in boxes.items():
            self.joints += [[(title, end) for end, _ in ends] for _, ends in drawn_joints(box)]
            for part in of_class(box, "part"):
                self.add_part(title, part, terminals(box))
        assert all([far, near] in self.cores for near, far in self.cores), "a core has a loose end"

    def add_part(self, title, part, names):
        name = of_class(part, "name")[0].text
        if of_class(part, "sheath"):
            other = of_class(part, "note")[0].text.removeprefix("to ")
            cores = [end for end in names.values() if end.startswith(f"{name}:")]
            self.cores += [[(title, core), (other, core)] for core in cores]
        elif of_class(part, "contact"):
            self.switches[title, name] = contacts(part, names)
        else:
            assert of_class(part, "source" if name == "supply" else "bulb")
            pins = [(title, end) for end in leads(part, names).values() if not end.endswith(":E")]
            self.loads[title, name] = pins

    def reached(self, start, flipped):
        closed = [[(title, end) for end in pair] for (title, name), pairs in self.switches.items()
                  for pair in pairs[(title, name) in flipped]]
        neighbors = collections.defaultdict(list)
        for ends in self.joints + self.cores + closed:
            for end in ends:
                neighbors[end] += ends
        seen, due = set(), [start]
        while due:
            if (end := due.pop()) not in seen:
                seen.add(end)
                due += neighbors[end]
        return seen

    # The fittings that have the supply across them.
    def lit(self, flipped):
        live, returned = (self.reached(end, flipped) for end in self.loads["b0", "supply"])
        assert not live & returned and not any(":E" in name for _, name in live | returned)
        return {load for load, (line, neutral) in self.loads.items()
                if load[1] != "supply" and line in live and neutral in returned}


# Every lamp is off as it's drawn, and each flip changes the fittings that the plan gives that switch.
def try_switches(plan, circuit):
    box_of, fittings_of = dict(re.findall(r"switch (\S+) in (\S+)", plan)), {}
    for lamp, boxes, switches in re.findall(r"lamp (\S+) in (.+) by (.+)", plan):
        for switch in switches.split():
            fittings_of[box_of[switch], f"switch {switch}"] = {(box, f"lamp {lamp}") for box in boxes.split()}
    assert circuit.switches.keys() == fittings_of.keys()
    flips, flipped, lit = list(fittings_of) * 2, set(), set()
    random.Random(plan).shuffle(flips)
    assert not circuit.lit(flipped), plan
    for switch in flips:
        flipped ^= {switch}
        lit ^= fittings_of[switch]
        assert circuit.lit(flipped) == lit, plan


# A cable is red just if it lacks a core, and it and each switch are labeled as they're listed.
def check_labels(boxes, listing):
    rows = {row[0]: row for row in map(str.split, listing.split("\n\n")[0].splitlines()[2:])}
    sizes = {name: [f"check: {size} mm²" if verdict == "CHECK:" else f"{size} mm²"]
             for name, size, verdict, *_ in map(str.split, listed_tables(listing).get("Sizes", []))}
    kinds = dict(re.findall(r"> (\S+) \((\S+)\)", listing))
    for part in [part for box in boxes.values() for part in of_class(box, "part")]:
        name, notes = of_class(part, "name")[0].text, [note.text for note in of_class(part, "note")]
        if of_class(part, "sheath"):
            needs, has, verdict = rows[name][4:7]
            assert notes[1] == (f"needs {needs}" if has == "-" else f"needs {needs}, has {has}")
            assert notes[2:] == (sizes[name] if sizes else [])
            top, bottom = span(of_class(part, "sheath")[0], "y", "height")
            assert all(top + 10 < int(text.get("y")) < bottom - 3 for text in of_class(part, "cable")[0][1:])
            assert bool(of_class(part, "short")) == bool(of_class(part, "missing")) == (verdict == "TOO")
        elif of_class(part, "contact"):
            assert notes == [kinds[name.removeprefix("switch ")]]


# A table has the list's cells, each under its heading and clear of its neighbor, and just the flagged
# rows are red. Returns how far right and down it reaches.
def check_table(panel, lines):
    rows = collections.defaultdict(list)
    for cell in panel.findall("{*}text[@text-anchor]"):
        x, width = int(cell.get("x")), 7.2 * len(cell.text)
        left = x - width if cell.get("text-anchor") == "end" else x
        rows[int(cell.get("y"))].append((cell.text, cell.get("class"), x, left, left + width))
    drawn = [rows[y] for y in sorted(rows)]
    listed = [line for line in lines if "too many" not in line]
    assert [[text for text, *_ in row] for row in drawn] == [re.split(r"  +", line) for line in listed]
    for row, line in zip(drawn, listed):
        assert {kind == "flagged" for _, kind, *_ in row} == {bool(re.search("TOO|CHECK|OVERLOADED", line))}
        assert [x for _, _, x, *_ in row] == [x for _, _, x, *_ in drawn[0]]
        assert all(right + 7 < left for (*_, right), (*_, left, _) in zip(row, row[1:]))
    remarks = [note.text for note in of_class(panel, "note") if not note.get("text-anchor")]
    assert remarks == lines[len(listed):]
    width = max([right for row in drawn for *_, right in row] + [7.2 * len(text) for text in remarks])
    return width, max(int(text.get("y")) for text in panel)


def origin(group):
    return [int(n) for n in re.findall(r"\d+", group.get("transform"))]


# The drawing has each of the list's tables but Lamps, on the sheet, apart and above the boxes.
def check_tables(sheet, listing):
    groups = sheet.findall("{*}g")
    panels = {group[0].text: group for group in groups if not of_class(group, "box")}
    boxes_top = min(origin(group)[1] for group in groups if of_class(group, "box"))
    tables, taken = listed_tables(listing), []
    del tables["Lamps"], panels["Key"]
    assert list(panels) == list(tables)
    for title, lines in tables.items():
        (x, y), (width, height) = origin(panels[title]), check_table(panels[title], lines)
        assert x + width < int(sheet.get("width")) and y + height < boxes_top
        assert all(right < x or bottom < y for right, bottom in taken)
        taken.append((x + width, y + height))


def check(plan):
    ran = subprocess.run([os.environ["PROGRAM"], "-", "--svg", "boat.svg"],
                         input=plan, capture_output=True, text=True)
    assert ran.returncode == bool(re.search("MISSING|TOO THIN|CHECK|TOO DIM|OVERLOADED", ran.stdout)), ran.stderr
    sheet = ElementTree.parse("boat.svg").getroot()
    boxes = {of_class(box, "title")[0].text: box for box in of_class(sheet, "box")}
    assert {title: drawn_joints(box) for title, box in boxes.items()} == listed_joints(ran.stdout), plan
    check_labels(boxes, ran.stdout)
    check_tables(sheet, ran.stdout)
    try_switches(plan, Circuit(boxes))


for seed in range(100):
    plan = random_plan(random.Random(seed), boxes=1 + seed % 10, lamps=1 + seed % 4, max_switches=4)
    check(plan)
    check(with_power(random.Random(seed), plan))
    check(f"double return\n{with_power(random.Random(seed), plan) if seed % 3 else plan}")
check(random_plan(random.Random(0), boxes=150, lamps=50, max_switches=7))
check(with_power(random.Random(0), random_plan(random.Random(0), boxes=60, lamps=20, max_switches=3)))
