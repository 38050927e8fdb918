#!/bin/sh
# Takes about two minutes, so the gate doesn't run it. Run it with PROGRAM=tmp/main.
set -eu

# With this seed, the first route is boxed in a few pads short of the end, after a long search.
puzzle=$("$PROGRAM" make --level easy --pads 600 --seed 1)
[ "$(echo "$puzzle" | "$PROGRAM" solve - | grep -oE '[0-9]+' | sort -u | wc -l)" -eq 600 ]
