#!/bin/sh
# Tries the built program, $PROGRAM, on real files and links. It runs in an empty folder.
set -eu

# Runs the program, and checks its exit code and the last line on its standard error.
refuses() {
  expected_code=$1 message=$2
  shift 2
  code=0
  "$PROGRAM" "$@" 2> err || code=$?
  if [ "$code" != "$expected_code" ] || ! tail -n 1 err | grep -qF -- "$message"; then
    echo "$*: expected $expected_code and '$message', but got $code: $(cat err)"
    exit 1
  fi
}

printf 'P6 3 2 255\nabcdefghijklmnopqr' > original.ppm
printf 'P6 2 2 255\ndefghimnoXYZ' > finished.ppm
"$PROGRAM" pack original.ppm finished.ppm -o finished.rpd
"$PROGRAM" unpack original.ppm finished.rpd -o back.ppm
cmp finished.ppm back.ppm

refuses 1 'wrong checksum' unpack finished.ppm finished.rpd -o never.ppm
head -c 60 finished.rpd > cut.rpd
refuses 1 'is damaged' unpack original.ppm cut.rpd -o never.ppm
test ! -e never.ppm

ln -s original.ppm link.ppm
refuses 2 'one of the inputs' unpack original.ppm finished.rpd -o link.ppm

# The map would follow the difference down the pipe.
refuses 2 'the map is printed there' pack original.ppm finished.ppm -o /dev/stdout
"$PROGRAM" unpack original.ppm finished.rpd -o /dev/stdout | cmp - finished.ppm

"$PROGRAM" archive original.ppm finished.ppm -o sitting.rpa
"$PROGRAM" extract original.ppm sitting.rpa finished.ppm -o /dev/stdout | cmp - finished.ppm
ln sitting.rpa hard.rpa
refuses 2 'one of the inputs' add original.ppm sitting.rpa link.ppm -o hard.rpa

# An archive replaces nothing, however its output leads there.
cp sitting.rpa before.rpa
ln -s sitting.rpa soft.rpa
for name in sitting.rpa hard.rpa soft.rpa /dev/stdout; do
  refuses 2 "$name: it already exists" archive original.ppm link.ppm -o "$name" >> sitting.rpa
done
cmp sitting.rpa before.rpa
"$PROGRAM" archive original.ppm finished.ppm -o /dev/null
"$PROGRAM" archive original.ppm finished.ppm -o /dev/stdout | cmp - sitting.rpa
"$PROGRAM" archive original.ppm finished.ppm -o /dev/stdout > redirected.rpa
cmp redirected.rpa sitting.rpa

# Nor does it replace a file that appears while it works, here while it waits for a version.
mkfifo slow.ppm
timeout 60 sh -c '{ echo mine > late.rpa; cat finished.ppm; } > slow.ppm' &
refuses 2 'late.rpa: it already exists' archive original.ppm slow.ppm -o late.rpa
wait
test "$(cat late.rpa)" = mine

latin1=$(printf 'Zo\353.ppm')
cp finished.ppm "$latin1"
refuses 1 "isn't UTF-8" archive original.ppm "$latin1" -o never.rpa
refuses 1 'no version of this name' extract original.ppm sitting.rpa "$latin1" -o never.ppm

# This is good UTF-8, though its second character is one that arguments use to escape a bad byte.
odd=$(printf '\055\364\217\273\253.ppm')
cp finished.ppm "./$odd"
"$PROGRAM" archive original.ppm "./$odd" -o odd.rpa
test "$("$PROGRAM" verify original.ppm odd.rpa)" = "$odd: ok"
"$PROGRAM" extract original.ppm odd.rpa -o /dev/stdout -- "$odd" | cmp - finished.ppm
mkdir lab
"$PROGRAM" restore original.ppm odd.rpa -o lab
cmp "lab/$odd" finished.ppm

# Restoring never writes through a link, so the file at its other end is left alone.
echo school > lab/logo
for target in logo ../original.ppm; do
  ln -s "$target" lab/finished.ppm
  refuses 3 "lab/finished.ppm: it's a symbolic link" restore original.ppm sitting.rpa -o lab
  rm lab/finished.ppm
done
ln original.ppm lab/finished.ppm
refuses 2 'one of the inputs' restore original.ppm sitting.rpa -o lab
ln -f lab/logo lab/finished.ppm
ln -s lab shortcut
"$PROGRAM" restore original.ppm sitting.rpa -o shortcut
cmp lab/finished.ppm finished.ppm
test "$(cat lab/logo)" = school

# A refusal that's due to a link says so.
cp original.ppm A.ppm
cp finished.ppm z.ppm
mkdir disk order
cp original.ppm disk/o.ppm
"$PROGRAM" archive disk/o.ppm A.ppm z.ppm -o disk/s.rpa
cd order
ln -s A.ppm z.ppm
refuses 3 "z.ppm: it's a symbolic link" restore ../disk/o.ppm ../disk/s.rpa -o .
cmp A.ppm ../A.ppm
rm A.ppm z.ppm

ln -s ../disk nas
refuses 2 'give its real path' restore nas/o.ppm nas/s.rpa -o .
test ! -e A.ppm

# That goes for a link under any version's name, wherever it leads.
echo school > logo
for name in A.ppm z.ppm; do
  for target in A.ppm z.ppm logo "$PWD/logo" missing . .. ../z.ppm nas/o.ppm /dev/null; do
    ln -s "$target" "$name"
    refuses 3 "$name: it's a symbolic link" restore ../disk/o.ppm ../disk/s.rpa -o .
    test "$(readlink "$name")" = "$target"
    rm -f A.ppm z.ppm
  done
done

# It goes for a link anywhere on the way to either input too, and the advice works.
mkdir inner
ln -s ../../disk inner/nas
ln -s ../disk/o.ppm ../disk/s.rpa .
for way in nas inner/nas "$PWD/nas" ../order/nas .; do
  advice='access is denied. If you named it through a symbolic link, give its real path'
  refuses 2 "$way/o.ppm: $advice" restore "$way/o.ppm" ../disk/s.rpa -o .
  refuses 2 "$way/s.rpa: $advice" restore ../disk/o.ppm "$way/s.rpa" -o .
  "$PROGRAM" restore "$(realpath "$way/o.ppm")" "$(realpath "$way/s.rpa")" -o .
done
refuses 2 'lost.ppm: no such file or folder' restore lost.ppm ../disk/s.rpa -o .
