# Reviews

## 2027-01-07, at 0cf1ea6

**No bug found.**

### What I tried
- 12,000 random exercises in both notations, with level and vertical axes, axial dips equal to the
  plunge, and sizes and roughness out to their limits. About 2,000 were refused as having no girdle,
  alike in both notations. A separate program reworked the rest from their notebooks: poles, fit,
  gap, warning, axial plane, interlimb angle and, on smooth folds, positions and ways up. It
  disagreed only over point 1 below.
- Rough readings against planes fitted to nearby stations, and the roughness of a flat bed.
- 600 exercises against the build from before `--notation`, which gave the same bytes.
- About 30 odd option values, and 70 ways to place the outputs: links, long and non-UTF-8 names,
  pipes, descriptors, a terminal, a file size limit and one file under two names. I ran as root, so
  I didn't try a lack of permission.
- A million stations, five ways, each in about 2 s and 620 MB at most. Two keys, in a browser.

### For the owner to decide
README.md or NOTES.md names the first four. Each could still catch a teacher out.

1. **With `--axial-dip`, a vertical bed's direction can be 180 or more,** though the ticket asks for
   the one under 180. `--notation dip-direction --axial-dip 50 --roughness 0 --stations 6 --seed 2667`
   gives `90/310  normal`. With a plunge of 90, about a third of the rows are like that. This is the
   open question in NOTES.md: `90/130  normal` would tell a student the wrong way up.
2. **Ctrl-C counts as a kill.** I interrupted `--stations 1000000 --notebook n --stereonet k` while
   it was saving. That left a hidden 61 MB file, `.k.….saving~`, and in one run also the new notebook
   beside the old key. Should Ctrl-C tidy up?
3. **A printed notebook that fails still replaces the key.** After a run with `--notebook notes.txt`,
   `--seed 2 > /dev/full` exits with 3, and stereonet.svg no longer goes with notes.txt.
4. **A rough, tight hinge can give an impossible bed, with no warning.** In
   `--trend 0 --plunge 0 --axial-dip 90 --amplitude 200 --roughness 20 --seed 4`, station 26 is in the
   trough of an upright fold, dips 20° and is `overturned`, since the layer loops through itself
   there. With those settings, about one station in 400 is overturned at a dip under 45°.
5. **Nothing shows which key goes with a notebook.** `--seed 3 > a.txt` and then `--seed 4 > b.txt`
   leave only the second key, and a.txt has no seed to make its own again from. When four runs saved
   to the same two files at once, one's notebook was left with another's key in 23 of 60 tries, with
   no message. Should both carry a short mark that doesn't give away the answer?

## 2027-01-07, at 4814a1d

**No bug found.** This review looked where the one above didn't.

### What I tried
- About 30 cases of permission, by dropping root's right to ignore it: read-only and write-only
  files and folders, sticky folders, a colleague's file or link, and umasks. A private key stays
  private.
- An error at each sync and rename of a save, and a folder or file that's moved or removed during
  one. Too little memory, too few descriptors, closed streams, appending, and a slow reader on a
  non-blocking pipe. After a kill, the next run removed both hidden files.
- 2,000 random exercises, with seeds up to 64 bits and roughness out to both limits. About 300 had no
  girdle. Each of the rest was made again, byte for byte, from just what its key says, and asking for
  more stations kept the earlier ones. 100 rough folds kept their readings at three other scales.
- Half a million stations on a flat bed, for five seeds. They were spread evenly, the roughness was
  within 0.1° of the 5° asked for, and no dip was over 16°.
- Six keys in a browser, with crowded poles, level and vertical axes and planes, and long settings.
- All 24 given cases, for their exit codes, notebooks and messages.

### For the owner to decide
The five points above are still open. README.md names the first of these two.

6. **A lack of permission can still replace the notebook and not the key.** Say that shared/ is a
   group's folder with the sticky bit (mode 3775), and holds a colleague's key.svg that the group may
   write (mode 664). Every run of `--seed 2 --notebook notes.txt --stereonet shared/key.svg` then exits
   with 3 and "access is denied", but notes.txt is already the new notebook. That's the "failure at
   that very last step" which README.md allows, so I don't count it as a bug. But it needs no
   accident, README.md also lists "no permission" as leaving both files alone, and the message doesn't
   say that the notebook changed. Should the old notebook be put back, or the message say so?
7. **Nothing warns when the readings can't give the key's interlimb angle.** The warning only goes by
   the axis. In `--trend 125 --plunge 30 --axial-dip 45 --axial-side left --amplitude 40 --stations 6
   --seed 2`, five stations are on one limb and the sixth is near the hinge. The axes are 1.0° apart,
   and the key says 43° and `close`, but the two most different readings give 120°. Of 500 seeds with
   those settings, 57 had no warning and no two readings that give under 70°, where `open` begins.
   With 10 stations, 5 did, and with 20 or 50, none. Should the warning cover this too?
