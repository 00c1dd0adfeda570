#!/bin/sh
# Builds the library for C, and tries it on long groups of bursts. It runs in the package's folder.
set -eu

stet build --lib c burstfinder.stet -o dist/flares
cc -O2 -Wall -Wextra -Werror -Idist/flares hosts/c/flares.c hosts/c/sky.c hosts/c/receiver.c dist/flares/libburstfinder.a -lm -o dist/flares/run
dist/flares/run "${1:-20}"
