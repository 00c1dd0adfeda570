#!/bin/sh
# Builds the library for C, and tries it on bursts that other light overlaps. It runs in the package's folder.
set -eu

stet build --lib c burstfinder.stet -o dist/overlaps
cc -O2 -Wall -Wextra -Werror -Idist/overlaps hosts/c/overlaps.c hosts/c/sky.c hosts/c/receiver.c dist/overlaps/libburstfinder.a -lm -o dist/overlaps/run
dist/overlaps/run "${1:-20}"
