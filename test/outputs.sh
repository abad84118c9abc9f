#!/bin/sh
# Checks what an output may replace, with real links, pipes and devices.
. "$(dirname "$0")/helpers.sh"

begin 'no link lets an output replace an input'
ln -s original.ppm link.ppm
refuses 2 'one of the inputs' unpack original.ppm finished.rpd -o link.ppm
ln sitting.rpa hard.rpa
refuses 2 'one of the inputs' add original.ppm sitting.rpa link.ppm -o hard.rpa
mkdir lab
ln original.ppm lab/finished.ppm
refuses 2 'one of the inputs' restore original.ppm sitting.rpa -o lab

begin 'a picture or an archive can go to a pipe or a device'
"$PROGRAM" unpack original.ppm finished.rpd -o /dev/stdout | cmp - finished.ppm
"$PROGRAM" extract original.ppm sitting.rpa finished.ppm -o /dev/stdout | cmp - finished.ppm
"$PROGRAM" archive original.ppm finished.ppm -o /dev/null
"$PROGRAM" archive original.ppm finished.ppm -o /dev/stdout | cmp - sitting.rpa
"$PROGRAM" archive original.ppm finished.ppm -o /dev/stdout > redirected.rpa
cmp redirected.rpa sitting.rpa

begin "a difference can't go where its map is printed"
refuses 2 'the map is printed there' pack original.ppm finished.ppm -o /dev/stdout

begin 'an archive replaces nothing, however its output leads there'
cp sitting.rpa before.rpa
ln sitting.rpa hard.rpa
ln -s sitting.rpa soft.rpa
ln -s original.ppm link.ppm
for name in sitting.rpa hard.rpa soft.rpa /dev/stdout; do
  refuses 2 "$name: it already exists" archive original.ppm link.ppm -o "$name" >> sitting.rpa
done
cmp sitting.rpa before.rpa

begin "an archive doesn't replace a file that appears while it waits for a version"
mkfifo slow.ppm
timeout 60 sh -c '{ echo mine > late.rpa; cat finished.ppm; } > slow.ppm' &
refuses 2 'late.rpa: it already exists' archive original.ppm slow.ppm -o late.rpa
wait
test "$(cat late.rpa)" = mine
