#!/usr/bin/env python3
"""Works each exercise from the built program's notebook, as a student would, and checks that the
stereonet agrees. It shares no code with the program."""
import os
import random
import re
import subprocess
from itertools import combinations
from math import acos, atan, atan2, cos, degrees, dist, hypot, radians, sin, sqrt, tau
from pathlib import Path
from xml.etree import ElementTree

draw = random.Random(1)  # The groups of runs share this, so their order decides their folds.
runs = []  # These are the options of each run so far, for a failure to name the last.


def line(trend, plunge):
    trend, plunge = radians(trend), radians(plunge)
    return (sin(trend) * cos(plunge), cos(trend) * cos(plunge), -sin(plunge))


def dot(a, b):
    return sum(p * q for p, q in zip(a, b))


def cross(a, b):
    return [a[i - 2] * b[i - 1] - a[i - 1] * b[i - 2] for i in range(3)]


def best_axis(poles):
    """Finds the tensor's least eigenvector by raising its complement to a high power. It squares
    repeatedly, since plain power iteration is too slow when the poles form one cluster."""
    matrix = [
        [(i == j) - sum(p[i] * p[j] for p in poles) / len(poles) for j in range(3)]
        for i in range(3)
    ]
    for _ in range(40):
        trace = sum(matrix[i][i] for i in range(3))
        matrix = [[dot(a, b) / trace**2 for b in matrix] for a in matrix]
    axis = max(matrix, key=lambda row: hypot(*row))
    return [part / hypot(*axis) for part in axis]


def points(polyline):
    return [tuple(map(float, pair.split(","))) for pair in polyline.get("points").split()]


def direction(x, y, radius):
    """Undoes the equal-area projection of a place in the drawing."""
    squared = (x * x + y * y) / radius**2
    scale = sqrt(2 - squared) / radius
    return (x * scale, -y * scale, squared - 1)


def survey(count, arguments):
    """Returns the notebook's rows, and what was printed on standard error."""
    runs.append(f"--stations {count} {arguments}")
    command = [os.environ["PROGRAM"], "--stations", str(count), *arguments.split()]
    result = subprocess.run(command, check=True, capture_output=True, encoding="utf-8")
    return result.stdout.splitlines()[6 if "--axial-dip" in arguments else 5 :], result.stderr


class Exercise:
    """One run of the program: the notebook's rows, standard error, and what the key says."""

    def __init__(self, count, arguments):
        self.arguments, self.is_leaning = arguments, "--axial-dip" in arguments
        self.rows, self.errors = survey(count, arguments)
        self.svg = ElementTree.parse("stereonet.svg").getroot()
        self.legend = " ".join(self.svg.itertext())
        self.radius = float(self.part("primitive").get("r"))
        self.true_axis = self.angles(r"True axis: trend (\d+)°, plunge (\d+)°")
        self.recovered_axis = self.angles(r"Recovered axis: trend (\d+)°, plunge (\d+)°")
        self.girdle = self.angles(r"girdle: strike (\d+)°, dip (\d+)°")

    def part(self, name):
        return self.svg.find(f".//*[@id='{name}']")

    def angles(self, pattern):
        return tuple(map(int, re.search(pattern, self.legend).groups()))


def bedding_of(row):
    """Returns the row's strike and dip."""
    return tuple(map(int, row.split()[4:6]))


def pole_of(strike, dip):
    return line(strike - 90, 90 - dip)


def top_of(row):
    sign = 1 if row.endswith("overturned") else -1
    return [sign * part for part in pole_of(*bedding_of(row))]


def check_ends(places, axis, radius):
    """The axis is marked where it plots, and at both ends if it's level."""
    trend, plunge = axis
    trends = [trend, trend + 180] if plunge == 0 else [trend]
    assert len(places) == len(trends)
    for end in trends:
        assert min(dist(direction(*at, radius), line(end, plunge)) for at in places) < 2e-4


def check_great_circle(polyline, pole, is_level, radius):
    """The trace is at right angles to the pole, and goes half way around it, or all the way."""
    trace = [direction(*at, radius) for at in points(polyline)]
    assert all(abs(dot(each, pole)) < 2e-4 for each in trace)
    assert dist(trace[-1], trace[0] if is_level else [-part for part in trace[0]]) < 4e-4
    length = sum(dist(a, b) for a, b in zip(trace, trace[1:]))
    assert abs(length - radians(360 if is_level else 180)) < 0.01


def check_net(exercise):
    """The net is in view, with a grid line and a tick at every ten degrees."""
    svg, radius = exercise.svg, exercise.radius
    left, top, width, height = map(float, svg.get("viewBox").split())
    assert min(-left, -top, left + width, top + height) > radius + 40

    ticks, meridians, parallels = [], [], []
    for polyline in svg.iterfind(".//{*}polyline"):
        path = points(polyline)
        if polyline.get("stroke"):
            continue  # This is the girdle or the axial plane, or its symbol in the legend.
        if len(path) == 2:
            ticks.append(round(degrees(atan2(path[1][0], -path[1][1]))) % 360)
            continue
        trace = [direction(*at, radius) for at in path]
        east, north, up = trace[len(trace) // 2]
        if all(abs(each[1] - north) < 2e-4 for each in trace):
            parallels.append(round(degrees(acos(north))))
        else:
            assert all(abs(each[0] * up - each[2] * east) < 4e-4 for each in trace)
            meridians.append(round(degrees(acos(east))))
    assert sorted(ticks) == list(range(0, 360, 10))
    assert sorted(meridians) == sorted(parallels) == list(range(10, 180, 10))


def check_symbols(exercise):
    """Each line of the legend has the symbol that's used for it on the net."""

    def look(symbol):
        place = ("cx", "cy", "points", "transform")
        return symbol.tag, {key: value for key, value in symbol.items() if key not in place}

    entries = exercise.part("legend").findall("{*}g")
    poles = exercise.part("poles")
    used = {
        "Poles to bedding": look(next(each for each in poles if each.get("fill") != "none")),
        "Best-fit girdle": look(exercise.part("girdle")[0]),
        "True axis": look(exercise.part("true-axis")[0]),
        "Recovered axis": look(exercise.part("recovered-axis")[0]),
    }
    if exercise.is_leaning:
        used["Overturned"] = look(next(each for each in poles if each.get("fill") == "none"))
        used["Axial plane"] = look(exercise.part("axial-plane")[0])
    assert {label.text.split(":")[0]: look(symbol) for symbol, label in entries} == used


def text_width(text, font_size):
    """Is a little more than the width in DejaVu Sans, which is among the widest sans-serifs."""
    groups = {" .,:il": 0.34, "tfr-": 0.42, "mwMW": 1}
    ems = {each: width for group, width in groups.items() for each in group}
    return font_size * sum(ems.get(each, 0.8 if each.isupper() else 0.64) for each in text)


def text_boxes(element, style, x=0, y=0):
    """Yields each piece of text, with the left, top, right and bottom of the room that it takes."""
    style = {**style, **element.attrib}
    if shift := element.get("transform"):
        right, down = map(float, re.fullmatch(r"translate\((\S+) (\S+)\)", shift).groups())
        x, y = x + right, y + down
    if element.tag.endswith("}text"):
        size = float(style["font-size"])
        width = text_width(element.text, size)
        share = {"start": 0, "middle": 0.5, "end": 1}[style.get("text-anchor", "start")]
        left, baseline = x + float(element.get("x", 0)) - share * width, y + float(element.get("y"))
        assert size >= 8, element.text
        yield element.text, (left, baseline - 0.8 * size, left + width, baseline + 0.25 * size)
    for child in element:
        yield from text_boxes(child, style, x, y)


def check_text(svg):
    """All of the text can be read: it's on the page, not too small, and clear of other text."""
    left, top, width, height = map(float, svg.get("viewBox").split())
    boxes = list(text_boxes(svg, {}))
    for text, box in boxes:
        assert left <= box[0] and box[2] <= left + width, text
        assert top <= box[1] and box[3] <= top + height, text
    for (first, a), (second, b) in combinations(boxes, 2):
        assert a[2] <= b[0] or b[2] <= a[0] or a[3] <= b[1] or b[3] <= a[1], (first, second)


def check_poles(exercise):
    """Each row is a possible reading, and its pole is where the textbook formula puts it."""
    radius = exercise.radius
    for row, marker in zip(exercise.rows, exercise.part("poles")):
        strike, dip = bedding_of(row)
        assert 0 <= strike <= 359 and 0 <= dip <= 90, row
        assert row.split()[6] == ("level" if dip == 0 else f"{(strike + 90) % 360:03}"), row
        x, y = float(marker.get("cx")), float(marker.get("cy"))
        assert round(x * 100) ** 2 + round(y * 100) ** 2 <= (radius * 100) ** 2, row
        distance = radius * sqrt(2) * sin(radians(dip) / 2)
        bearing = radians(strike - 90)
        assert hypot(x - distance * sin(bearing), y + distance * cos(bearing)) < 0.015, row


def check_quote(exercise):
    quote = "Station {}: east {}, north {}, up {}, strike {}°, dip {}°"
    assert quote.format(*exercise.rows[0].split()) in exercise.svg.itertext()


def check_fit(exercise):
    """The recovered axis is the best for the notebook's readings, and the girdle goes around it."""
    recovered, (strike, dip) = line(*exercise.recovered_axis), exercise.girdle
    poles = [pole_of(*bedding_of(row)) for row in exercise.rows]
    assert abs(dot(recovered, best_axis(poles))) >= cos(radians(0.71))
    for in_girdle in line(strike, 0), line(strike + 90, dip):
        assert abs(dot(recovered, in_girdle)) < 1e-12
    check_great_circle(exercise.part("girdle")[0], recovered, dip == 0, exercise.radius)


def check_level_axis(exercise):
    """A level recovered axis has the trend that's nearer the true one."""
    (trend, plunge), true_trend = exercise.recovered_axis, exercise.true_axis[0]
    if plunge == 0:
        ends = [trend % 180, trend % 180 + 180]  # On a tie, `min` takes the first.
        nearer = min(ends, key=lambda end: abs((end - true_trend + 180) % 360 - 180))
        assert (trend, exercise.girdle[0]) == (nearer, (nearer + 90) % 360)


def check_axis_markers(exercise):
    shifts = [marker.get("transform") for marker in exercise.part("recovered-axis")]
    diamonds = [tuple(map(float, re.findall(r"[-\d.]+", shift))) for shift in shifts]
    check_ends(diamonds, exercise.recovered_axis, exercise.radius)
    rings = [(float(ring.get("cx")), float(ring.get("cy"))) for ring in exercise.part("true-axis")]
    check_ends(rings, exercise.true_axis, exercise.radius)


def gap_of(exercise):
    """Returns the angle between the two axes, as it's shown, and whether that's too wide."""
    cosine = dot(line(*exercise.recovered_axis), line(*exercise.true_axis))
    gap = f"{degrees(acos(min(1, abs(cosine)))):.1f}"
    return gap, float(gap) > 10.0


def check_axis_warning(exercise):
    gap, is_too_wide = gap_of(exercise)
    if is_too_wide:
        assert f"are {gap}° apart, so these readings don't give back the fold." in exercise.legend
        warning = f"outcrop: warning: the recovered axis is {gap}° from the true"
        assert exercise.errors.startswith(warning)
    else:
        assert f"are {gap}° apart." in exercise.legend


def check_other_warnings(exercise, expected):
    """After any warning of the axis, standard error has just these, in order. So does the key,
    without the advice."""
    _, is_too_wide = gap_of(exercise)
    errors = exercise.errors.splitlines()[1 if is_too_wide else 0 :]
    assert errors == [f"outcrop: warning: the {what}. {advice}" for what, advice in expected]
    texts = exercise.svg.itertext()
    on_key = [text for text in texts if re.match("The (?!two axes|fold is)", text)]
    assert on_key == [f"The {what}." for what, _ in expected]


def limb_warnings(rows, across, crest, on_key):
    seen = [(dot(top, across), dot(top, crest)) for top in map(top_of, rows)]
    tilts = [degrees(atan2(*top)) for top in seen if hypot(*top) > 1e-9]
    found = round(180 - (max(tilts) - min(tilts)))
    what = f"readings give an interlimb angle of {found}°, not {on_key}°"
    return [(what, "Try more stations")] if found > on_key + 20 else []


def loop_warnings(rows, smooth_rows, errors):
    """Each reading is rounded by up to 0.71°, so a turn that's near 90° may go either way."""
    cosines = [dot(top_of(rough), top_of(smooth)) for rough, smooth in zip(rows, smooth_rows)]
    doubt = sin(radians(1.42))
    named = re.search(r"at station (\d+)", errors)
    station = int(named[1]) if named else len(rows) + 1
    assert all(cosine > -doubt for cosine in cosines[: station - 1])
    if not named:
        return []
    assert cosines[station - 1] < doubt
    what = f"layer loops through itself at station {station}"
    return [(what, "Try less roughness or a smaller amplitude")]


def check_dip_directions(exercise):
    """The exercise that has just been made is the same one in the other notation."""
    arguments, rows = exercise.arguments, exercise.rows
    key = Path("stereonet.svg").read_bytes()
    os.remove("stereonet.svg")
    other_rows, other_errors = survey(len(rows), f"{arguments} --notation dip-direction")
    assert Path("stereonet.svg").read_bytes() == key and other_errors == exercise.errors
    assert len(other_rows) == len(rows)
    for row, other in zip(rows, other_rows):
        cells, other_cells = row.split(), other.split()
        way_up = cells[-1:] if exercise.is_leaning else []
        assert other_cells[:4] == cells[:4] and other_cells[5:] == way_up, other
        dip, toward = map(int, re.fullmatch(r"(\d\d)/(\d\d\d)", other_cells[4]).groups())
        assert dip == int(cells[5]) and toward < 360, other
        assert dip > 0 or toward == 0, other

        # With a way up, the poles have to point the same way too, or the bed's top would be lost.
        agreement = dot(line(toward + 180, 90 - dip), line(int(cells[4]) - 90, 90 - dip))
        assert (agreement if way_up else abs(agreement)) > 1 - 1e-12, (row, other)
        assert dip < 90 or way_up or toward < 180, other


def check(count, arguments):
    """Makes an exercise, checks all that's true of any fold, and returns it."""
    exercise = Exercise(count, arguments)
    assert len(exercise.rows) == len(exercise.part("poles")) == count
    check_text(exercise.svg)
    check_poles(exercise)
    check_quote(exercise)
    check_fit(exercise)
    check_level_axis(exercise)
    check_axis_markers(exercise)
    check_axis_warning(exercise)
    if not exercise.is_leaning:
        check_other_warnings(exercise, [])
    check_dip_directions(exercise)
    return exercise


def fold_directions(trend, plunge, dip, side):
    """Returns the axial plane's normal, whose height gives the dip, and the way the crest faces."""
    axis, level = line(trend, plunge), line(trend + 90, 0)
    sine = 0 if dip == 90 else cos(radians(dip)) / cos(radians(plunge))
    sine *= 1 if side == "right" else -1
    across = [p * sqrt(1 - sine**2) + q * sine for p, q in zip(level, cross(level, axis))]
    return across, cross(across, axis)


def check_ways_up(exercise):
    """Just the overturned beds have hollow poles, which the legend counts."""
    ways_up = [row.split()[-1] for row in exercise.rows]
    is_hollow = [marker.get("fill") == "none" for marker in exercise.part("poles")]
    assert ways_up == ["overturned" if each else "normal" for each in is_hollow]
    assert f"Overturned: {sum(is_hollow)} " in exercise.legend


def check_axial_plane(exercise, dip, across):
    (strike,) = exercise.angles(rf"Axial plane: strike (\d{{3}})°, dip {dip:02}°")
    pole = pole_of(strike, dip)
    assert abs(dot(pole, across)) >= cos(radians(0.5))
    trace, primitive = exercise.part("axial-plane")[0], exercise.part("primitive")
    check_great_circle(trace, pole, dip == 0, exercise.radius)

    # The dashes show even on the primitive circle, since they're wider and drawn over it.
    order = list(exercise.svg.iter())
    assert trace.get("stroke-dasharray") and order.index(trace) > order.index(primitive)
    assert float(trace.get("stroke-width")) > float(primitive.get("stroke-width"))


def check_smooth_tops(rows, amplitude, across, crest):
    """Each bed's top tilts as the cosine wave does at its station."""
    for row in rows:
        *position, _, dip = map(float, row.split()[1:6])
        top = top_of(row)
        assert dip < 90 or row.endswith("normal"), row

        # Positions are rounded by under 0.1 m, which leaves a small range for the layer's slope.
        phases = [tau * (dot(position, across) + error) / 100 for error in (-0.1, 0, 0.1)]
        tilts = [degrees(atan(tau * amplitude / 100 * sin(phase))) for phase in phases]
        tilt = degrees(atan2(dot(top, across), dot(top, crest)))
        assert min(tilts) - 0.71 <= tilt <= max(tilts) + 0.71, row


def check_leaning(count, trend, plunge, dip, side, amplitude, roughness, seed=1):
    """Does as `check` does on a fold whose wavelength is 100 m, and checks what its lean adds."""
    fold = f"--trend {trend} --plunge {plunge} --amplitude {amplitude} --seed {seed}"
    fold += f" --axial-dip {dip} --axial-side {side}"
    smooth_rows, _ = survey(count + 50, f"{fold} --roughness 0")  # More are sure to have a girdle.
    exercise = check(count, f"{fold} --roughness {roughness}")
    across, crest = fold_directions(trend, plunge, dip, side)
    interlimb_angle = round(180 - 2 * degrees(atan(tau * amplitude / 100)))
    assert f"Axial dip {dip}°, axial side {side} " in exercise.legend
    assert f"Interlimb angle: {interlimb_angle}°" in exercise.legend
    check_ways_up(exercise)
    check_axial_plane(exercise, dip, across)
    due = limb_warnings(exercise.rows, across, crest, interlimb_angle)
    due += loop_warnings(exercise.rows, smooth_rows, exercise.errors)
    check_other_warnings(exercise, due)
    if roughness == 0:
        check_smooth_tops(exercise.rows, amplitude, across, crest)
    return exercise


def default_fold():
    exercise = check(50, "")
    check_net(exercise)
    check_symbols(exercise)


def few_stations():
    check(2, "--seed 3")
    check(6, "--roughness 20 --seed 399")  # Its axes are 10.0° apart.
    check(6, "--roughness 20 --seed 141")  # Its axes are 10.1° apart.


def extreme_folds():
    check(300, "--trend 0 --plunge 0 --amplitude 60 --roughness 10")
    check(300, "--trend 70 --plunge 0 --roughness 0")
    check(300, "--trend 359 --plunge 90 --roughness 0")
    check(300, "--trend 200 --plunge 65 --wavelength 0.4 --amplitude 0.05 --roughness 20")
    check(300, "--wavelength 0.001 --amplitude 10000 --seed 18446744073709551615")
    check(300, "--wavelength 0.1 --amplitude 1000000")


def many_stations():
    check(200_000, "--trend 285 --plunge 12 --roughness 15")


def longest_lines():
    # A script that works out its settings passes them with all of their digits.
    thirds = f"--wavelength {100 / 3} --amplitude {20 / 3} --roughness {22 / 3}"
    check(50, f"{thirds} --seed {2**64 - 1}")

    # These give station 1 the longest positions.
    for shape in "--wavelength 0.001 --amplitude 10000", "--wavelength 0.1 --amplitude 1000000":
        check(50, f"{shape} --roughness 89.99999999999999")

    # These are the longest that the settings can be.
    small, tiny = 0.0012345678901234567, 0.0000012345678901234567
    longest = f"--wavelength {small} --amplitude {small} --roughness {tiny} --seed {2**64 - 1}"
    check(50, longest)
    check(50, f"{longest} --plunge 45 --axial-dip 45 --axial-side right")


def settings_of_every_length():
    for _ in range(100):
        wavelength = 10 ** draw.uniform(-2, 5)
        numbers = {
            "wavelength": wavelength,
            "amplitude": wavelength * draw.uniform(0.1, 1),
            "roughness": 10 ** draw.uniform(-7, 1.5),
        }
        shape = [f"--{name} {value:.{draw.randint(1, 17)}g}" for name, value in numbers.items()]
        axis = f"--trend {draw.randint(0, 359)} --plunge {draw.randint(0, 90)}"
        check(50, f"{axis} {' '.join(shape)} --seed {draw.getrandbits(draw.randint(1, 64))}")


def inclined_fold():
    exercise = check_leaning(300, 125, 30, 45, "left", 40, 5)
    check_net(exercise)
    check_symbols(exercise)


def extreme_leaning_folds():
    check_leaning(300, 0, 45, 45, "left", 300, 0)  # This has the longest names.
    for side in "right", "left":
        check_leaning(300, 40, 0, 0, side, 3000, 0)
        check_leaning(300, 40, 0, 90, side, 3000, 0)
        check_leaning(300, 359, 90, 90, side, 20, 0)


def random_leaning_folds():
    for _ in range(100):
        plunge, dip = sorted([draw.randint(0, 90), draw.randint(0, 90)])
        side, amplitude = draw.choice(["right", "left"]), 10 ** draw.uniform(0.5, 3)
        check_leaning(100, draw.randint(0, 359), plunge, dip, side, amplitude, draw.choice([0, 15]))


def level_axes_around_the_compass():
    for trend in range(0, 360, 5):
        check(20, f"--trend {trend} --plunge 0 --roughness 1 --seed {trend}")


def stations_that_miss_a_limb():
    """A few stations often do. They may all be on one side of the crest, or over 180° apart."""
    for seed in range(300):
        plunge, dip = sorted([draw.choice([0, draw.randint(0, 90), 90]) for _ in range(2)])
        side, amplitude = draw.choice(["right", "left"]), 10 ** draw.uniform(1, 2.7)
        trend, roughness = draw.randint(0, 359), draw.choice([5, 15, 40])
        check_leaning(draw.randint(2, 6), trend, plunge, dip, side, amplitude, roughness, seed)
        check(3, f"--amplitude {amplitude} --roughness {roughness} --seed {seed}")


GROUPS = [
    default_fold,
    few_stations,
    extreme_folds,
    many_stations,
    longest_lines,
    settings_of_every_length,
    inclined_fold,
    extreme_leaning_folds,
    random_leaning_folds,
    level_axes_around_the_compass,
    stations_that_miss_a_limb,
]

for group in GROUPS:
    try:
        group()
    except Exception as failure:
        raise AssertionError(f"{group.__name__} failed, after a run with {runs[-1:]}") from failure
