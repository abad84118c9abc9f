#!/bin/sh
# Unpacks the stored differences and archive (see src/stored.tests) with the built program, whose
# vector code the other tests of them don't run.
. "$(dirname "$0")/helpers.sh"

stored=$(dirname "$0")/../src/stored
test -s "$stored/list.txt"
while read -r difference original digest; do
  "$PROGRAM" unpack "$stored/$original" "$stored/$difference" -o finished.ppm
  echo "$digest  finished.ppm" | sha256sum -c --quiet || fault "from $difference"
done < "$stored/list.txt"

while read -r _ name; do
  "$PROGRAM" extract "$stored/portrait.ppm" "$stored/sitting.rpa" "$name" -o "$name"
done < "$stored/sitting.txt"
sha256sum -c --quiet "$stored/sitting.txt"
