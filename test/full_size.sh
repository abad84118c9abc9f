#!/bin/sh
# Packs and unpacks each version of a made-up sitting of 24 megapixels, and checks its size.
. "$(dirname "$0")/helpers.sh"

"$BIN/studio" . --height 6000

# Takes a version's name, its crop, and the most bytes that its difference may have.
check() {
  "$PROGRAM" pack original.ppm "$1.ppm" -o "$1.rpd" > report
  "$PROGRAM" unpack original.ppm "$1.rpd" -o back.ppm
  cmp "$1.ppm" back.ppm
  size=$(wc -c < "$1.rpd")
  if ! grep -qF "cropped at $2" report || [ "$size" -gt "$3" ]; then
    fault "$1: expected a crop at $2 and at most $3 bytes, but got: $(cat report)"
  fi
}

check proof '(0, 0)' 1000
check retouched '(363, 461)' 300000
check sepia '(363, 461)' 300000
check backdrop '(363, 461)' 750000

"$PROGRAM" map original.ppm backdrop.rpd -o map.ppm | cmp - report
test "$(wc -c < map.ppm)" -eq "$(wc -c < backdrop.ppm)"

# The number of cores doesn't change the file.
STET_CORES=1 "$PROGRAM" pack original.ppm sepia.ppm -o again.rpd > report
cmp sepia.rpd again.rpd

# Noise can't be predicted, and grows by less than a fiftieth.
{ printf 'P6 4000 6000 255\n'; head -c 72000000 /dev/urandom; } > noise.ppm
check noise '(0, 0)' 73440000
