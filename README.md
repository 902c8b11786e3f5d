# outcrop

Makes structural geology exercises that have a known answer. It builds a folded layer, roughens it,
and measures strike and dip at random stations. You get a field notebook for the students, and an
answer key: a lower-hemisphere equal-area stereonet, in SVG, with the poles, the best-fit girdle,
and the true and recovered fold axes. Strikes follow the right-hand rule. The fold is upright,
unless you give its axial plane a dip.

## Running it

Build it with `stet build`. Then this prints a notebook, and saves stereonet.svg:

    tmp/main --stations 3

    FIELD NOTEBOOK
    Bedding is in degrees, by the right-hand rule: it dips to the right of the strike.
    Positions are in meters from the middle of the outcrop.

    Station   East  North     Up  Strike  Dip  Dips toward
          1   29.8  -27.5  -17.1     019   48  109 E
          2    0.6  -21.9   18.4     027   52  117 SE
          3  -16.6  -80.7    9.2     024   39  114 SE

The key quotes that notebook's first station, so that you can tell which one a student's sheet needs:

    Station 1: east 29.8, north -27.5, up -17.1, strike 019°, dip 48°

This saves both, for a fold of your own:

    tmp/main --trend 125 --plunge 30 --wavelength 60 --amplitude 18 --roughness 8 \
      --stations 80 --seed 7 --notebook notes.txt --stereonet key.svg

| Option | Default | Meaning |
|-|-|-|
| `--trend` | 40 | The axis's trend, in whole degrees from 0 to 359 |
| `--plunge` | 20 | Its plunge, in whole degrees from 0 to 90 |
| `--axial-dip` | none | The axial plane's dip, in whole degrees from the plunge to 90. See below |
| `--axial-side` | right | `right` or `left`: the side that it dips toward, as you look along the trend. It needs `--axial-dip` |
| `--wavelength` | 100 | Meters from crest to crest, from 0.001 to 1000000 |
| `--amplitude` | 20 | Half the height from trough to crest, in the same range, and at most ten million wavelengths |
| `--roughness` | 5 | Degrees by which bumps typically tilt the bedding, from 0 (smooth) to under 90 |
| `--stations` | 50 | How many readings to take, from 2 to 1000000. A million take about 2 s and 440 MB, or 3 s and 600 MB with `--axial-dip` |
| `--seed` | 1 | A whole number, 0 or more, that chooses the bumps and the stations |
| `--notation` | strike | `strike` or `dip-direction`: how the notebook gives the bedding. See below |
| `--notebook` | printed | Where to save the notebook |
| `--stereonet` | stereonet.svg | Where to save the stereonet |

Files that are already there are replaced. The exit code is 1 if the readings have no single best
girdle, 2 for a wrong option, 3 if a file can't be written, 102 if the stations don't fit in memory,
and 141 if what's printed is cut short, as by `head`.

If both outputs are ordinary files and one can't be written, both are left as they were. Permission
for both is checked first. Both are then written out under hidden names, the notebook takes its
place, and last the stereonet. If that last step fails, the old notebook is put back as a copy, or
the new one is removed. If even that can't be done, the message says that the notebook is new, or
that it may be, if the disk won't tell.

A kill or a power cut can still leave a new notebook beside the old stereonet, and the hidden files.
Ctrl-C counts as a kill. Two runs that save to the same files at once can leave a mixed pair, with
one's notebook and the other's key. A notebook that's printed or piped comes after the stereonet is
saved, so if it fails or is cut short, as by `head`, you still get the new key.

A very gentle or very tight fold gives a cluster of poles and not a girdle, so its recovered axis
can be far off, as in the field. That's so even with no roughness, since the readings are whole
degrees. A roughness much over 60° hides the fold altogether, and a very rough, tight fold can pass
through itself at its hinges, as no real bed does.

A recovered axis whose plunge is 00 has whichever of its two trends is nearer the true one.

The stereonet says how far apart the two axes are, to one decimal. If that's over 10.0°, it adds
that the readings don't give back the fold. The exercise is still made, with exit code 0, and once
both outputs are written, you get this line on standard error:

    outcrop: warning: the recovered axis is 10.1° from the true one. Try more stations, less roughness or an amplitude nearer a quarter of the wavelength

## Inclined, overturned and recumbent folds

`--axial-dip` turns the same fold about its axis, so that its crest swings away from the chosen
side. The plane holds the axis, so a recumbent fold needs a `--plunge` under 10 too.

    tmp/main --trend 125 --plunge 30 --axial-dip 45 --axial-side left --amplitude 40 \
      --stations 6 --seed 15

The notebook gains a last column, `Way up`, which is `overturned` where the bed's top faces downward
and otherwise `normal`. The key draws those beds' poles hollow, and the true axial plane as a dashed
great circle. It also gives these answers, which `--axial-dip 90` gets you for an upright fold:

    Overturned: 3
    Axial plane: strike 340°, dip 45°
    Interlimb angle: 43°
    The fold is close, moderately inclined and moderately plunging.

The interlimb angle is the smooth fold's, between its limbs at their inflection points. The names go
by the whole degrees shown:

| Angle | Names, each from its first degree |
|-|-|
| Interlimb angle | isoclinal 0, tight 10, close 30, open 70, gentle 120 |
| Axial dip | recumbent 0, gently inclined 10, moderately inclined 30, steeply inclined 60, upright 80 |
| True plunge | horizontal 0, gently plunging 10, moderately plunging 30, steeply plunging 60, vertical 80 |

A few stations can miss a limb, so that a student can't get the key's interlimb angle. Seen along the
true axis, the readings' angle is 180° less the turn between the two tops that tilt furthest each way
from the smooth crest's, even if both tilt to one side. If it's over 20° more than the key's, you get:

    outcrop: warning: the readings give an interlimb angle of 121°, not 43°. Try more stations

Where a rough, tight hinge loops through itself, a station can read as no real bed does. If one's top
faces over 90° from where it would with no roughness, the first such station is named:

    outcrop: warning: the layer loops through itself at station 26. Try less roughness or a smaller amplitude

These two warnings come only with `--axial-dip`. They follow any warning about the axis, in this
order, and work as that does. The key repeats each without its advice.

## Dip and dip direction

`--notation dip-direction` gives the bedding as many compasses read it, so that students have to work
out the strikes. The stations, the warnings and the key are the same, and the key keeps its
right-hand-rule strikes.

    tmp/main --stations 3 --notation dip-direction

    FIELD NOTEBOOK
    Bedding is in degrees, as dip/dip direction.
    Positions are in meters from the middle of the outcrop.

    Station   East  North     Up  Bedding
          1   29.8  -27.5  -17.1   48/109
          2    0.6  -21.9   18.4   52/117
          3  -16.6  -80.7    9.2   39/114

A level bed is `00/000`. A vertical bed has whichever of its two directions is under 180, so that two
readings of one wall look alike. With `--axial-dip`, it has the direction that its top faces instead,
as in `90/310  normal`, since nothing else in the row says which way it gets younger.

## What's proved, and what's tested

Proved:
- Every strike is a whole number from 0 to 359, and every dip is from 0 to 90.
- A dip direction is a quarter turn clockwise from its strike. Converting either to the other and
  back gives the original.
- Every pole plots on or inside the primitive circle. Where in the circle it goes is only tested.
- The recovered axis is perpendicular to the girdle. That the girdle fits the poles is only tested.
- Turning a level recovered axis toward the true trend keeps it the same line, and leaves its trend
  within 90° of the true one, and under 180 on a tie. Any other axis is left as it is.
- If the fold has an axial dip, every station has a way up. Otherwise, none has.
- Given the direction that a bed's top faces, in whole degrees, the strike, dip and way up that are
  worked out for it describe exactly that direction. A vertical bed comes out `normal`, and a level
  one has strike 000. Measuring that direction on the surface is only tested.
- In `dip-direction` notation, a bed keeps its plane, and its way up if it has one. A level bed's
  direction is 000. Without `--axial-dip`, a vertical bed's is under 180.
- The decimal places that are chosen for positions can show a thousandth of a wavelength.
- No exercise has more than a million stations, or an axial dip that's less than its plunge.
- No fold skips the check on its height. That the limit is ten million wavelengths is only tested.
- No notebook or stereonet is saved or printed unless a girdle was found.
- When the two files are saved together, each has passed the check of its permission, and the new
  notebook isn't saved until the stereonet's hidden file is on the disk. The old one is only put back
  after a failure. That two ordinary files are always saved this way, what the check finds, and what
  a failure leaves behind, are only tested.
- A finished exercise gets one warning about its axes if they're too far apart, and that comes first.
  With `--axial-dip`, it's warned of its limbs just when the readings' angle is over 20° more than
  the key's, and of a loop just when a station is in one, and the first is named. Standard error gets
  just those warnings, and a run that fails gets none. Measuring the angles, finding the loops, the
  10.0° limit, the order of the last two warnings and the warnings on the key are only tested.

The proofs cover these steps one at a time. It's only tested that each step is given your settings
and the right readings, and that its answer reaches the notebook or the key unchanged. The same goes
for the drawing and the words of every message.

Checked by the compiler: the command can't use the clock or unseeded random numbers, and the
survey, the fit, the notebook's text and the drawing depend on nothing but their arguments.

Checked on every run, since the prover can't follow trigonometry. A failure would stop the command:
- A direction that's rounded to whole degrees is finite and isn't zero. Each interlimb angle is
  at most a half turn, and some reading doesn't face straight along the true axis.
- Every direction that's plotted is level or points down, has a length of at most 1, and lands at a
  finite place. The proof that poles stay within the circle relies on this check.

Only tested:
- For every possible strike and dip, the bed falls to the right of its strike, and the SVG has its
  pole within the circle, where the textbook formula puts it.
- A smooth fold is a cosine wave of the size and about the axis that were asked for, over the whole
  range of sizes. Scaling a rough fold keeps its readings.
- The readings are those of the rough surface that the seed chooses, to the nearest degree. The
  surface's tilt is checked for amplitudes from 0.01 to 1.5 wavelengths, and a roughness up to 30°.
  The bumps' own slopes are checked to 0.1°, up to ten million wavelengths and a roughness of 80°.
- An axial dip turns the rough fold as one piece, with its crest away from the chosen side. Each
  reading then gives the way that the rough bed's top faces to 0.71°, over the same range of sizes
  and roughness as the tilt. Its pole is hollow exactly when its row says `overturned`.
- For every plunge, axial dip and side, at three trends, the key's axial plane holds the axis and
  bisects the smooth limbs to half a degree. The interlimb angle is that of the smooth surface, and
  every whole degree has the right name.
- Six upright exercises, including the first two above, keep the notebooks that they have today. All
  but the very first are checked for their recovered axes too. Two keys keep all of their bytes,
  apart from station 1's line and the words that warn of a poor exercise. Six exercises with an axial
  dip, including the one above, keep their notebooks and the four answers on their keys.
- Every key quotes the first row of its notebook, over the whole range of sizes.
- The key and standard error have just the warnings that a separate program works out from the
  notebook, in order, on 400 leaning folds. Loops are also checked before rounding.
- Both notations give the same positions, planes, ways up, key and warnings, on over 800 exercises,
  and the same exit code and message for three kinds of failure. Seven exercises keep their
  notebooks in `dip-direction` notation, including the one above.
- The girdle is the least-squares fit to the notebook's readings, to the nearest degree.
- A smooth fold gives back its axis within the bound in rule 5 of NOTES.md, for amplitudes from
  0.001 to 100 wavelengths, and 2 to 200 stations. With 200 stations and the default shape, it's
  within half a degree.
- The notebook has the survey of the fold that was asked for. Each output reaches its own file or
  pipe, and neither replaces the other.
- A missing folder, a folder in a file's place, no permission, a full disk or two names for one file
  leaves both files as they were, and no stray one. After a kill or a failing disk, each file is
  whole, and the stereonet is only new if the notebook is. If a failing disk leaves a new notebook
  beside the old stereonet, the message says so. Two runs at once leave each file whole.
- For every pair of fifteen kinds of owner and mode, including sticky folders, both files are written
  or neither is touched. That test only runs as root, on Linux. If permission is lost at any step of
  a save, both files keep their contents.
- The drawing has the notebook's poles, and its girdle, axes, axial plane and symbols agree with its
  legend, as a separate program checks. Its grid and its compass letters are where they belong. Its
  text fits on the page, going by estimated widths for a wide font.
