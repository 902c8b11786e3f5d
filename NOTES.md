# Notes

## Open questions
None.

## Rules that must always hold
1. Every strike is a whole number from 0 to 359, and every dip is from 0 to 90.
2. The bed dips to the right of its strike. A dip direction that's turned into a strike and back is
   the one that I started with.
3. Every pole plots on or inside the primitive circle, where a lower-hemisphere equal-area net
   puts it.
4. The recovered axis is perpendicular to the girdle, and the girdle is the best fit to the readings
   that my students have. The two are rounded together to whole degrees, by 0.71° at most.
5. The known answer is right: the readings are those of the surface, and every pole of a smooth fold
   is within 0.71° of the girdle of the axis that I asked for. The fold gives back that axis as
   nearly as its poles' spread allows, which is within 0.71° + asin(sin 0.71° / spread). The spread
   is the root-mean-square sine of the poles' angles from their middle, along that girdle. So poles
   that spread by 30° give the axis to 2.2°, and ones that spread by under 0.71° needn't fix it.
6. The same settings and seed give me the same exercise again.
7. Neither output replaces the other, and a run that can't write one of my two files leaves both as
   they were, with no new or stray file. That's so of a lack of permission at any step. If some other
   failure does leave a new notebook beside the old key, its message says so. README.md gives the
   main exceptions, such as a kill, and these are the finer points:
   - Either output can go to a pipe. The two can't be the same file, even by a hard link or by
     redirecting the printed notebook. If two names only turn out to be one once the file has been
     made, it's removed again.
   - If either goes to a pipe or a device, or the key to a descriptor, the key goes first and can't
     be taken back. But with `--notebook`, permission for both is checked before either is written.
   - A notebook that's named by a descriptor of a file, as in `--notebook /dev/fd/3 3> notes.txt`, is
     written in place. If that fails, the old key is kept.
   - Such a notebook can't be put back, and nor can an old one that I may not read. So if the key
     passes the check of its permission and then fails, the message says that the notebook is new.
8. I get each of these warnings, on the key and on standard error, exactly when its rule says so,
   and in this order. The exercise is still made. The lines on standard error come once both outputs
   are written, so a run that fails doesn't print them.
   - The key's gap between the axes, to one decimal, is over 10.0°.
   - With `--axial-dip`, the readings' interlimb angle exceeds the key's by more than 20°, both in
     whole degrees. README.md says how it's measured.
   - With `--axial-dip`, some station's top, before rounding, faces over 90° from where it would
     with no roughness. The first such station is named.
9. With `--axial-dip`, each row alone tells a student which way that bed's top really faces, to
   within 0.71°, and its pole is hollow exactly when it says `overturned`. `Way up` has no other
   words than `normal` and `overturned`. So a bed whose dip is written as 90 is `normal`, and has the
   strike with its top on the right, or the direction that its top faces, even if that's 180 or more.
   Without `--axial-dip`, no bed is marked as overturned, and a vertical one may have either strike.
10. The key's axial plane is the fold's own: to half a degree, it holds the true axis and bisects
    the smooth limbs.
11. In either notation, a station has the same position and the same plane of bedding. The key, the
    warnings and the exit code are the same too.
12. Every key quotes its own notebook's station 1, with the notebook's digits for its position, and
    the strike and dip that `strike` notation gives it.

## Other rules
The fold:
- It's a cosine wave with a vertical axial plane. The outcrop is two wavelengths across the axis and
  two along it, with a crest through its middle, and stations are spread evenly over that square.
- `--axial-dip` turns all of that as one piece, bumps and stations too, about the axis through the
  middle of the outcrop. It turns by the least angle that gives the dip. At 90 it doesn't turn, even
  if the plunge is 90.
- The bed's top is its outer face at that crest, and is the same face all along the rough bed. So
  where a very rough, tight hinge loops through itself, the top follows the loop around.
- The bumps are a quarter of a wavelength apart and finer, so a fold that's scaled up gives the same
  readings. The tangent of the roughness is their root-mean-square slope on a flat bed. At a tight
  hinge, they can tilt the bedding much further.
- The amplitude's limit of ten million wavelengths goes by the numbers as they're written, so 0.043
  and 430000 are allowed.

The notebook:
- Asking for more stations keeps the earlier ones.
- Positions are given to a thousandth of a wavelength or better.
- A level bed has strike 000 and dip 00, and with `--axial-dip` it can be `overturned`.

The answers:
- The fit and the axis's warning ignore the way up.
- A near tie counts as having no single best girdle, as when one reading in a million differs from
  the rest by a degree of strike, at a dip of 1°.
- A vertical recovered axis has trend 000. A level one whose two trends are equally near the true
  one has the trend under 180. A level one's girdle strikes a quarter turn clockwise from its trend.
- The axial plane has strike 000 if it's level, and the trend if it's vertical. It's drawn as it's
  written, in whole degrees.
- For the readings' interlimb angle, a top that faces straight along the true axis has no tilt, and
  is left out. One that's straight opposite the crest's tilts 180° to the right. Tops that are over
  180° apart, by way of the crest's, give a negative angle, and so no warning.

The drawing:
- The count of poles includes the overturned ones. A hollow pole is a little larger than a filled
  one, so that both show where they coincide.
- A level axis is marked at both ends.
- The settings, the seed and station 1 are given in full, in smaller type if they're long.
