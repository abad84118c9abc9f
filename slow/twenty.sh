#!/bin/sh
# Times archives of six and twenty versions of 24 megapixels, against packing them one by one, and
# restoring against verifying and copying. Run it from the project's top, on a quiet machine.
set -eu

work=$(mktemp -d)
trap 'rm -r "$work"' EXIT
stet build src/main.stet -o "$work/retouch"
stet build src/studio/main.stet -o "$work/studio"
cd "$work"
./studio . --height 6000 --products
mv products/backdrop* .

now() { date +%s%3N; }

# Takes the most bytes that the archive may have, and then the versions.
check() {
  limit=$1
  shift
  start=$(now)
  for version; do ./retouch pack original.ppm "$version" -o one.rpd > report; done
  middle=$(now)
  ./retouch archive original.ppm "$@" -o all.rpa
  packing=$((middle - start)) archiving=$(($(now) - middle)) size=$(wc -c < all.rpa)
  echo "$# versions: $size bytes in $archiving ms, and $packing ms to pack them"
  test "$size" -lt "$limit"
  test "$archiving" -le $((6 * packing))
  for version; do
    ./retouch extract original.ppm all.rpa "${version#*/}" -o /dev/stdout | cmp - "$version"
  done

  mkdir copies lab
  sync
  start=$(now)
  ./retouch verify original.ppm all.rpa > report
  cp "$@" copies
  sync copies/*
  middle=$(now)
  ./retouch restore original.ppm all.rpa -o lab
  copying=$((middle - start)) restoring=$(($(now) - middle))
  echo "restored in $restoring ms, and $copying ms to verify and copy them"
  test "$restoring" -le $((3 * copying / 2))
  diff -r copies lab
  rm -r copies lab all.rpa
}

check 13500000 proof.ppm products/*
check 20000000 proof.ppm products/* backdrop??.ppm
