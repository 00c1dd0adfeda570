#!/bin/sh
# Builds the library for C, and tries it among dense spikes and masks. It runs in the package's folder.
set -eu

stet build --lib c burstfinder.stet -o dist/load
cc -O2 -Wall -Wextra -Werror -Idist/load hosts/c/load.c hosts/c/receiver.c dist/load/libburstfinder.a -lm -o dist/load/run
dist/load/run "$@"
