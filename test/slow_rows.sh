#!/bin/sh
# Builds the library for C, and tries fast bursts in slow rows. It runs in the package's folder.
set -eu

stet build --lib c burstfinder.stet -o dist/slow_rows
cc -O2 -Wall -Wextra -Werror -Idist/slow_rows hosts/c/slow_rows.c hosts/c/survey.c hosts/c/sky.c hosts/c/receiver.c dist/slow_rows/libburstfinder.a -lm -o dist/slow_rows/run
dist/slow_rows/run "${1:-30}"
