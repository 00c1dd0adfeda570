#!/bin/sh
# Builds the library for C, and changes the named channels while it runs. It runs in the package's folder.
set -eu

stet build --lib c burstfinder.stet -o dist/radar
cc -O2 -Wall -Wextra -Werror -Idist/radar hosts/c/radar.c hosts/c/sky.c hosts/c/receiver.c dist/radar/libburstfinder.a -lm -o dist/radar/run
dist/radar/run "${1:-100}"
