#!/bin/sh
# Checks on real files that good inputs and odd names come back, and that bad ones are refused.
. "$(dirname "$0")/helpers.sh"

begin 'a picture comes back'
"$PROGRAM" unpack original.ppm finished.rpd -o back.ppm
cmp finished.ppm back.ppm

begin 'a wrong original or a damaged difference is refused'
refuses 1 'wrong checksum' unpack finished.ppm finished.rpd -o never.ppm
head -c 60 finished.rpd > cut.rpd
refuses 1 'is damaged' unpack original.ppm cut.rpd -o never.ppm
test ! -e never.ppm

begin 'a name has to be UTF-8'
latin1=$(printf 'Zo\353.ppm')
cp finished.ppm "$latin1"
refuses 1 "isn't UTF-8" archive original.ppm "$latin1" -o never.rpa
refuses 1 'no version of this name' extract original.ppm sitting.rpa "$latin1" -o never.ppm

begin 'an odd name comes back'
# This is good UTF-8, though its second character is one that arguments use to escape a bad byte.
odd=$(printf '\055\364\217\273\253.ppm')
cp finished.ppm "./$odd"
"$PROGRAM" archive original.ppm "./$odd" -o odd.rpa
test "$("$PROGRAM" verify original.ppm odd.rpa)" = "$odd: ok"
"$PROGRAM" extract original.ppm odd.rpa -o /dev/stdout -- "$odd" | cmp - finished.ppm
mkdir lab
"$PROGRAM" restore original.ppm odd.rpa -o lab
cmp "lab/$odd" finished.ppm
