#!/bin/sh
# Checks how `restore` treats real links, in its folder and on the way to its inputs.
. "$(dirname "$0")/helpers.sh"

# Archives A.ppm and z.ppm on another "disk", and enters a folder that has only a link to it.
enter_order() {
  cp original.ppm A.ppm
  cp finished.ppm z.ppm
  mkdir disk order
  cp original.ppm disk/o.ppm
  "$PROGRAM" archive disk/o.ppm A.ppm z.ppm -o disk/s.rpa
  cd order
  ln -s ../disk nas
}

begin 'it never writes through a link, so the file at the other end is left alone'
mkdir lab
echo school > lab/logo
for target in logo ../original.ppm; do
  ln -s "$target" lab/finished.ppm
  refuses 3 "lab/finished.ppm: it's a symbolic link" restore original.ppm sitting.rpa -o lab
  rm lab/finished.ppm
done
test "$(cat lab/logo)" = school

begin 'it replaces only one name of a hard link, and its folder may be a symbolic link'
mkdir lab
echo school > lab/logo
ln lab/logo lab/finished.ppm
ln -s lab shortcut
"$PROGRAM" restore original.ppm sitting.rpa -o shortcut
cmp lab/finished.ppm finished.ppm
test "$(cat lab/logo)" = school

begin 'a link to an earlier version is called a link, and that version stays'
enter_order
ln -s A.ppm z.ppm
refuses 3 "z.ppm: it's a symbolic link" restore ../disk/o.ppm ../disk/s.rpa -o .
cmp A.ppm ../A.ppm

begin "a link under any version's name is called a link, wherever it leads"
enter_order
echo school > logo
for name in A.ppm z.ppm; do
  for target in A.ppm z.ppm logo "$PWD/logo" missing . .. ../z.ppm nas/o.ppm /dev/null; do
    ln -s "$target" "$name"
    refuses 3 "$name: it's a symbolic link" restore ../disk/o.ppm ../disk/s.rpa -o .
    test "$(readlink "$name")" = "$target"
    rm -f A.ppm z.ppm
  done
done

begin 'an input behind a link that leaves the folder stops it before it saves'
enter_order
refuses 2 'give its real path' restore nas/o.ppm nas/s.rpa -o .
test ! -e A.ppm

begin 'a link anywhere on the way to either input gets advice that works'
enter_order
mkdir inner
ln -s ../../disk inner/nas
ln -s ../disk/o.ppm ../disk/s.rpa .
for way in nas inner/nas "$PWD/nas" ../order/nas .; do
  advice='access is denied. If you named it through a symbolic link, give its real path'
  refuses 2 "$way/o.ppm: $advice" restore "$way/o.ppm" ../disk/s.rpa -o .
  refuses 2 "$way/s.rpa: $advice" restore ../disk/o.ppm "$way/s.rpa" -o .
  "$PROGRAM" restore "$(realpath "$way/o.ppm")" "$(realpath "$way/s.rpa")" -o .
done
refuses 2 'lost.ppm: no such file or folder' restore lost.ppm ../disk/s.rpa -o .
