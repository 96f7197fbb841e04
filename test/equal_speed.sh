#!/bin/sh
# A .stet script would get a development build, whose timings aren't those of the code that ships.
set -e
stet build bench/equal_speed.stet -o tmp/equal_speed
tmp/equal_speed
