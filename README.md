# outcrop

This program makes structural geology exercises that have a known answer. You choose a fold, and it
builds the folded layer, roughens it, and measures strike and dip at random stations. Strikes follow
the right-hand rule. You get two things:

- The **field notebook** is for your students. It has the readings, and leaves out the fold's
  settings, its axes and any warning, so you can hand it out as it is.
- The **answer key** is for you. It's a lower-hemisphere equal-area stereonet, in SVG, with the poles,
  the best-fit girdle, the true fold axis and the axis that's recovered from the readings.

## Making an exercise

Build the program once, in this folder:

    stet build

Then make a small exercise:

    tmp/main --stations 5

It prints this notebook:

    FIELD NOTEBOOK
    Bedding is in degrees, by the right-hand rule: it dips to the right of the strike.
    Positions are in meters from the middle of the outcrop.

    Station   East  North     Up  Strike  Dip  Dips toward
          1   29.8  -27.5  -17.1     019   48  109 E
          2    0.6  -21.9   18.4     027   52  117 SE
          3  -16.6  -80.7    9.2     024   39  114 SE
          4  -77.2   41.3   20.0     028   54  118 SE
          5   61.9  -40.0   -5.2     245   54  335 NW

It also saves the key as stereonet.svg, which you can open in a web browser. The key quotes the first
station, so that you can tell which key goes with a student's sheet:

    Station 1: east 29.8, north -27.5, up -17.1, strike 019°, dip 48°

For a class, choose your own fold, take more readings and save both files. Any files that already
have those names are replaced.

    tmp/main --trend 125 --plunge 30 --wavelength 60 --amplitude 18 --roughness 8 \
      --stations 80 --seed 7 --notebook notes.txt --stereonet key.svg

The same options always give the same exercise. Another seed gives new readings of the same fold.

| Option | Default | What it chooses |
|-|-|-|
| `--trend` | 40 | The axis's trend, in whole degrees from 0 to 359 |
| `--plunge` | 20 | The axis's plunge, in whole degrees from 0 to 90 |
| `--axial-dip` | none | The axial plane's dip, in whole degrees from the plunge to 90 |
| `--axial-side` | right | The side that the plane dips toward as you look along the trend, `right` or `left`. It needs `--axial-dip` |
| `--wavelength` | 100 | The meters from crest to crest, from 0.001 to 1000000 |
| `--amplitude` | 20 | Half the height from trough to crest, in the same range, and at most ten million wavelengths |
| `--roughness` | 5 | The degrees by which bumps typically tilt the bedding, from 0 (smooth) to under 90 |
| `--stations` | 50 | The number of readings, from 2 to 1000000. A million take about 2 s and under 500 MB |
| `--seed` | 1 | The bumps and the stations, by a whole number that's 0 or more |
| `--notation` | strike | How the notebook gives the bedding, `strike` or `dip-direction` |
| `--notebook` | printed | Where to save the notebook |
| `--stereonet` | stereonet.svg | Where to save the key |

## Inclined, overturned and recumbent folds

The fold is upright unless you give `--axial-dip`. That turns the same fold about its axis, so that
its crest swings away from the chosen side. The axial plane holds the axis, so a recumbent fold needs
a `--plunge` under 10 too.

    tmp/main --trend 125 --plunge 30 --axial-dip 45 --axial-side left --amplitude 40 \
      --stations 6 --seed 15

The notebook gains a last column, `Way up`, which is `overturned` where the bed's top faces downward
and otherwise `normal`. The key draws those beds' poles hollow, and the true axial plane as a dashed
great circle. It also gives these answers, which `--axial-dip 90` gets you for an upright fold:

    Overturned: 3
    Axial plane: strike 340°, dip 45°
    Interlimb angle: 43°
    The fold is close, moderately inclined and moderately plunging.

The interlimb angle is the smooth fold's, between its limbs at their inflection points. The names go
by the whole degrees that are shown:

| Angle | Names, each from its first degree |
|-|-|
| Interlimb angle | isoclinal 0, tight 10, close 30, open 70, gentle 120 |
| Axial dip | recumbent 0, gently inclined 10, moderately inclined 30, steeply inclined 60, upright 80 |
| True plunge | horizontal 0, gently plunging 10, moderately plunging 30, steeply plunging 60, vertical 80 |

## Dip and dip direction

You can have the bedding written as many compasses read it, so that students have to work out the
strikes. The stations, the warnings and the key are the same, and the key keeps its strikes.

    tmp/main --stations 5 --notation dip-direction

It prints this notebook:

    FIELD NOTEBOOK
    Bedding is in degrees, as dip/dip direction.
    Positions are in meters from the middle of the outcrop.

    Station   East  North     Up  Bedding
          1   29.8  -27.5  -17.1   48/109
          2    0.6  -21.9   18.4   52/117
          3  -16.6  -80.7    9.2   39/114
          4  -77.2   41.3   20.0   54/118
          5   61.9  -40.0   -5.2   54/335

A level bed is `00/000`. A vertical bed has whichever of its two directions is under 180, so that two
readings of one wall look alike. With `--axial-dip`, it has the direction that its top faces instead,
as in `90/310  normal`, since nothing else in the row says which way it gets younger.

## When an exercise would mislead

The key always says how far apart the true and recovered axes are. A level recovered axis has
whichever of its two trends is nearer the true one, so that a right answer doesn't look reversed.

There are three warnings. The exercise is still made, and once both outputs are written, the warnings
appear on standard error, in this order. The key mentions each one too, without the advice.

**The readings don't give back the axis.** You're warned if the axes are over 10.0° apart. A very
gentle or very tight fold gives a cluster of poles and not a girdle, so its axis can be far off even
with no roughness, as in the field. A roughness much over 60° hides the fold altogether.

    outcrop: warning: the recovered axis is 10.1° from the true one. Try more stations, less roughness or an amplitude nearer a quarter of the wavelength

**The stations miss a limb.** With `--axial-dip`, you're warned if the readings give an interlimb
angle that's over 20° more than the key's. Seen along the true axis, their angle is 180° less the turn
between the two tops that tilt furthest each way from the smooth crest's, even if both tilt to one side.

    outcrop: warning: the readings give an interlimb angle of 121°, not 43°. Try more stations

**The layer loops through itself.** A very rough, tight hinge can do that, though no real bed does.
With `--axial-dip`, you're told the first station whose top faces over 90° from where it would with
no roughness.

    outcrop: warning: the layer loops through itself at station 26. Try less roughness or a smaller amplitude

## When a run fails

| Exit code | What happened |
|-|-|
| 0 | The exercise was made, with or without warnings. |
| 1 | The readings have no single best girdle, so nothing was written. |
| 2 | An option is wrong, or both outputs name one file. |
| 3 | An output couldn't be written. |
| 102 | The stations don't fit in memory. |
| 141 | What's printed was cut short, as by `head`. |

If both outputs are ordinary files and one can't be written, both are left as they were. The program
checks its permission for both, writes both under hidden names, and then puts the notebook in place,
and last the key. If that last step fails, the old notebook is put back as a copy, or the new one is
removed. If even that can't be done, the message says that the notebook is new, or that it may be.

A kill, Ctrl-C or a power cut can still leave the hidden files, and a new notebook beside the old key.
Two runs that save to the same files at once can leave one's notebook with the other's key. A notebook
that's printed or piped comes after the key is saved, so you get the new key even if it then fails.

## What's proved, and what's only tested

`stet prove` shows that these hold for every input, and `stet prove --list-claims` gives the details:

- Every strike is a whole number from 0 to 359, and every dip is from 0 to 90. A dip direction is a
  quarter turn clockwise from its strike, and converting either one and back gives the original.
- Every pole plots on or inside the primitive circle, and the recovered axis is perpendicular to the
  girdle. Choosing a level axis's trend keeps it the same line, within 90° of the true trend.
- Given the direction that a bed's top faces, in whole degrees, its strike, dip and way up describe
  exactly that direction. In `dip-direction` notation, a bed keeps its plane and any way up.
- Nothing is saved or printed unless a girdle was found. When two files are saved together, both have
  passed the check of permission, and the key's hidden file is on the disk before the notebook is
  saved. That two ordinary files are always saved this way, and what the check finds, are only tested.
- Once the angles have been measured and the loops found, standard error gets just the warnings that
  they call for, and a run that fails gets none. The 10.0° limit, the order of the last two warnings
  and the warnings on the key are only tested.

The proofs cover these steps one at a time. It's only tested that each step is given your settings
and the right readings, and that its answer reaches the notebook or the key unchanged. The same goes
for the drawing and the words of every message.

The compiler checks that the program uses no clock and no unseeded random numbers. The prover can't
follow trigonometry, so the directions and angles that are rounded or plotted are checked on every
run, and an impossible one would stop the program. The proof about the circle relies on that.

These are only tested, on chosen and random cases, by `stet test --scripts`:

- The fold has the shape, axis and lean that you asked for, and each reading is that of its rough
  surface. The tilt is checked for amplitudes of 0.01 to 1.5 wavelengths and a roughness up to 30°.
- The girdle is the least-squares fit to the readings, and a smooth fold gives back its axis within
  the bound in rule 5 of NOTES.md. The axial plane, the interlimb angle and the names are the fold's.
- The key has each pole in its right place, quotes station 1 and has the right warnings, in either
  notation. A separate program checks that by working hundreds of exercises as a student would.
- Some exercises are pinned, so that a change to the program can't alter their notebooks or keys
  unnoticed. The notebooks on this page are among them.
- A failed save leaves what's described above, whether it meets a missing folder, a lack of
  permission, a full or failing disk, or a kill. The test of real permissions needs root, on Linux.

## Changing the program

Start at src/main.stet. It reads the command line with options.stet, makes the exercise with
exercise.stet, and saves it with src/saving/. A module's tests are beside it, and the scripts in test/
try the built program. NOTES.md has the rules that must always hold, and the finer points.
