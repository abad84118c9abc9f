#!/bin/sh
# Archives a master, its four products and the proof, from a made-up sitting of 24 megapixels.
. "$(dirname "$0")/helpers.sh"

"$BIN/studio" . --height 6000 --products
rm products/backdrop*
mv proof.ppm products

"$PROGRAM" archive original.ppm products/* -o six.rpa
"$PROGRAM" list six.rpa | tee list
size=$(wc -c < six.rpa)
test "$size" -lt 13500000
test "$(sed '1d; $d; s/,//g' list | awk '{ total += $1 } END { print total }')" -eq "$size"
test "$("$PROGRAM" verify original.ppm six.rpa | grep -c ': ok$')" -eq 6
for version in products/*; do
  "$PROGRAM" extract original.ppm six.rpa "${version#*/}" -o /dev/stdout | cmp - "$version"
done
mkdir lab
"$PROGRAM" restore original.ppm six.rpa -o lab
diff -r products lab

# A master that comes later takes over as the base. The number of cores doesn't change the file.
cd products
"$PROGRAM" archive ../original.ppm sepia.ppm head.ppm -o first.rpa
STET_CORES=3 "$PROGRAM" add ../original.ppm first.rpa proof.ppm master.ppm gray.ppm 5x7.ppm -o all.rpa
cmp all.rpa ../six.rpa
