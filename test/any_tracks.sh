#!/bin/sh
# Builds the library for C, and follows bursts of many kinds. It runs in the package's folder.
set -eu

stet build --lib c burstfinder.stet -o dist/any_tracks
cc -O2 -Wall -Wextra -Werror -Idist/any_tracks hosts/c/any_tracks.c hosts/c/survey.c hosts/c/sky.c hosts/c/receiver.c dist/any_tracks/libburstfinder.a -lm -o dist/any_tracks/run
dist/any_tracks/run "${1:-100}"
