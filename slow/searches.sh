#!/bin/sh
# Searches that take too long for the gate. From the project's top, run:
#     stet build -o tmp/penguins && PROGRAM=tmp/penguins slow/searches.sh
set -e
test/searches.py 1 34000000                         # The range is sieved in two slabs.
test/searches.py 4503599627369472 4503599627371520  # At 2^52, the lanes give way to integers.
test/narrowing.py 4                                 # On four cores, by the clock.
