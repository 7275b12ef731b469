#!/bin/sh
# Takes 9 to 13 minutes. Run it after a change to the maker, the puzzle or the solver.
set -e
cd "$(dirname "$0")/.."
stet build slow/every_box.stet -o tmp/every_box
tmp/every_box
