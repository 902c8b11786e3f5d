#!/usr/bin/env python3
"""Works each exercise from the built program's notebook, as a student would, and checks that the
stereonet agrees. It shares no code with the program."""
import os
import re
import subprocess
from math import cos, hypot, radians, sin, sqrt
from xml.etree import ElementTree


def line(trend, plunge):
    trend, plunge = radians(trend), radians(plunge)
    return (sin(trend) * cos(plunge), cos(trend) * cos(plunge), -sin(plunge))


def dot(a, b):
    return sum(p * q for p, q in zip(a, b))


def best_axis(poles):
    """Finds the tensor's least eigenvector by raising its complement to a high power. It squares
    repeatedly, since plain power iteration is too slow when the poles form one cluster."""
    matrix = [
        [(i == j) - sum(p[i] * p[j] for p in poles) / len(poles) for j in range(3)]
        for i in range(3)
    ]
    for _ in range(40):
        trace = sum(matrix[i][i] for i in range(3))
        matrix = [[dot(a, b) / trace**2 for b in matrix] for a in matrix]
    axis = max(matrix, key=lambda row: hypot(*row))
    return [part / hypot(*axis) for part in axis]


def check(count, arguments):
    command = [os.environ["PROGRAM"], "--stations", str(count), *arguments.split()]
    rows = subprocess.check_output(command, text=True).splitlines()[5:]
    svg = ElementTree.parse("stereonet.svg").getroot()
    dots = svg.find(".//*[@id='poles']")
    radius = float(svg.find(".//*[@id='primitive']").get("r"))
    assert len(rows) == len(dots) == count

    poles = []
    for row, marker in zip(rows, dots):
        strike, dip, toward = row.split()[4:7]
        strike, dip = int(strike), int(dip)
        assert 0 <= strike <= 359 and 0 <= dip <= 90, row
        assert toward == ("level" if dip == 0 else f"{(strike + 90) % 360:03}"), row
        x, y = float(marker.get("cx")), float(marker.get("cy"))
        assert round(x * 100) ** 2 + round(y * 100) ** 2 <= (radius * 100) ** 2, row
        distance = radius * sqrt(2) * sin(radians(dip) / 2)
        bearing = radians(strike - 90)
        assert hypot(x - distance * sin(bearing), y + distance * cos(bearing)) < 0.015, row
        poles.append(line(strike - 90, 90 - dip))

    legend = " ".join(svg.itertext())
    trend, plunge = re.search(r"Recovered axis: trend (\d+)°, plunge (\d+)°", legend).groups()
    strike, dip = re.search(r"girdle: strike (\d+)°, dip (\d+)°", legend).groups()
    recovered = line(int(trend), int(plunge))
    assert abs(dot(recovered, best_axis(poles))) >= cos(radians(0.71)), arguments
    for in_girdle in line(int(strike), 0), line(int(strike) + 90, int(dip)):
        assert abs(dot(recovered, in_girdle)) < 1e-12, arguments


check(50, "")
check(2, "--seed 3")
check(300, "--trend 0 --plunge 0 --amplitude 60 --roughness 10")
check(300, "--trend 359 --plunge 90 --roughness 0")
check(300, "--trend 200 --plunge 65 --wavelength 0.4 --amplitude 0.05 --roughness 20")
check(300, "--wavelength 0.001 --amplitude 1000000 --seed 18446744073709551615")
check(200_000, "--trend 285 --plunge 12 --roughness 15")
