# Reviews

## 2027-01-07, at 0cf1ea6

**No bug found.**

### What I tried
- 12,000 random exercises in both notations, with level and vertical axes, axial dips equal to the
  plunge, and sizes and roughness out to their limits. About 2,000 were refused as having no girdle,
  alike in both notations. A separate program reworked the rest from their notebooks: poles, fit,
  gap, warning, axial plane, interlimb angle and, on smooth folds, positions and ways up. It
  disagreed only over point 1 below.
- Rough readings against planes fitted to nearby stations, and the roughness of a flat bed.
- 600 exercises against the build from before `--notation`, which gave the same bytes.
- About 30 odd option values, and 70 ways to place the outputs: links, long and non-UTF-8 names,
  pipes, descriptors, a terminal, a file size limit and one file under two names. I ran as root, so
  I didn't try a lack of permission.
- A million stations, five ways, each in about 2 s and 620 MB at most. Two keys, in a browser.

### For the owner to decide
README.md or NOTES.md names the first four. Each could still catch a teacher out.

1. **With `--axial-dip`, a vertical bed's direction can be 180 or more,** though the ticket asks for
   the one under 180. `--notation dip-direction --axial-dip 50 --roughness 0 --stations 6 --seed 2667`
   gives `90/310  normal`. With a plunge of 90, about a third of the rows are like that. This is the
   open question in NOTES.md: `90/130  normal` would tell a student the wrong way up.
2. **Ctrl-C counts as a kill.** I interrupted `--stations 1000000 --notebook n --stereonet k` while
   it was saving. That left a hidden 61 MB file, `.k.….saving~`, and in one run also the new notebook
   beside the old key. Should Ctrl-C tidy up?
3. **A printed notebook that fails still replaces the key.** After a run with `--notebook notes.txt`,
   `--seed 2 > /dev/full` exits with 3, and stereonet.svg no longer goes with notes.txt.
4. **A rough, tight hinge can give an impossible bed, with no warning.** In
   `--trend 0 --plunge 0 --axial-dip 90 --amplitude 200 --roughness 20 --seed 4`, station 26 is in the
   trough of an upright fold, dips 20° and is `overturned`, since the layer loops through itself
   there. With those settings, about one station in 400 is overturned at a dip under 45°.
5. **Nothing shows which key goes with a notebook.** `--seed 3 > a.txt` and then `--seed 4 > b.txt`
   leave only the second key, and a.txt has no seed to make its own again from. When four runs saved
   to the same two files at once, one's notebook was left with another's key in 23 of 60 tries, with
   no message. Should both carry a short mark that doesn't give away the answer?
