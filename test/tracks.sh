#!/bin/sh
# Builds the library for C, and tries its measurements. It runs in the package's folder.
set -eu

stet build --lib c burstfinder.stet -o dist/tracks
cc -O2 -Wall -Wextra -Werror -Idist/tracks hosts/c/tracks.c hosts/c/survey.c hosts/c/sky.c hosts/c/receiver.c dist/tracks/libburstfinder.a -lm -o dist/tracks/run
dist/tracks/run "${1:-40}"
