#!/bin/sh
# Builds the library for C, and tries slow bursts that have patches. It runs in the package's folder.
set -eu

stet build --lib c burstfinder.stet -o dist/patches
cc -O2 -Wall -Wextra -Werror -Idist/patches hosts/c/patches.c hosts/c/survey.c hosts/c/sky.c hosts/c/receiver.c dist/patches/libburstfinder.a -lm -o dist/patches/run
dist/patches/run "${1:-20}"
