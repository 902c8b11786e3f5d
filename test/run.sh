#!/bin/sh
# Runs the built program, $PROGRAM, in an empty folder.
set -eu

"$PROGRAM" --stations 30 > printed.txt
"$PROGRAM" --stations 30 --notebook saved.txt
cmp printed.txt saved.txt
test "$(wc -l < saved.txt)" -eq 35

"$PROGRAM" --help | grep -q -- --roughness

# A link to a file that isn't there yet doesn't let the notebook replace the stereonet.
ln -s key.svg link
for outputs in "--notebook link --stereonet key.svg" "--notebook key.svg --stereonet link"; do
  code=0
  "$PROGRAM" $outputs 2> error.txt || code=$?
  test "$code" -eq 2
  grep -q "need separate files" error.txt
  test ! -e key.svg
  test -L link
done

# A printed notebook isn't lost by being redirected to the stereonet's file. A pipe can take both.
code=0
"$PROGRAM" --stereonet key.svg > key.svg 2> error.txt || code=$?
test "$code" -eq 2
grep -q "need separate files" error.txt
"$PROGRAM" --stations 30 --stereonet /dev/stdout | cat > both.txt
cat stereonet.svg printed.txt | cmp - both.txt

# Either output can go to a pipe by its descriptor, which is what a shell passes for >(command).
"$PROGRAM" --stations 30 --notebook /dev/fd/3 3>&1 | cmp - printed.txt
"$PROGRAM" --stations 30 --notebook saved.txt --stereonet /dev/fd/3 3>&1 | cmp - stereonet.svg

# A piped notebook comes after the stereonet is saved, so a reader that stops early leaves a key.
for notebook in "" "--notebook /dev/stdout" "--notebook /dev/fd/3"; do
  rm -f key.svg
  "$PROGRAM" --stations 20000 --stereonet key.svg $notebook 3>&1 2> error.txt | head -n 1 > first.txt
  grep -q "FIELD NOTEBOOK" first.txt
  tail -n 1 key.svg | grep -q "</svg>"
done

# The most stations that are allowed.
"$PROGRAM" --stations 1000000 --notebook saved.txt --stereonet key.svg
test "$(wc -l < saved.txt)" -eq 1000005
grep -q "Poles to bedding: 1000000<" key.svg
"$PROGRAM" --stations 1000000 --axial-dip 20 --notebook saved.txt --stereonet key.svg
test "$(wc -l < saved.txt)" -eq 1000006
grep -q "Overturned: $(grep -c " overturned$" saved.txt)<" key.svg
"$PROGRAM" --stations 1000000 --axial-dip 20 --notation dip-direction \
  --notebook saved.txt --stereonet same.svg
test "$(grep -Ec " [0-9]{2}/[0-9]{3}  (normal|overturned)$" saved.txt)" -eq 1000000
cmp key.svg same.svg

# The warning comes after the whole notebook, and not at all if the notebook is lost.
poor="--roughness 20 --stations 6 --seed 141"
"$PROGRAM" $poor 2>&1 | tail -n 1 | grep -q "^outcrop: warning: "
if [ -c /dev/full ]; then
  mv stereonet.svg expected.svg
  code=0
  "$PROGRAM" $poor > /dev/full 2> error.txt || code=$?
  test "$code" -eq 3
  cmp stereonet.svg expected.svg  # The new key stays.
  if grep warning error.txt; then exit 1; fi
fi
