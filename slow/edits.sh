#!/bin/sh
# Runs every case of four scripts that the gate only has time for a part of, including the owner's
# limits at 24 megapixels. Run it from the project's top.
set -eu

work=$(mktemp -d)
trap 'rm -r "$work"' EXIT
for name in everyday shading cuts duotones; do
  stet build "test/$name.stet" -o "$work/$name"
  "$work/$name" all
done
