#!/bin/sh
# Builds the library for C, and tries it on curved bursts in noise. It runs in the package's folder.
set -eu

stet build --lib c burstfinder.stet -o dist/curves
cc -O2 -Wall -Wextra -Werror -Idist/curves hosts/c/curves.c hosts/c/sky.c hosts/c/receiver.c dist/curves/libburstfinder.a -lm -o dist/curves/run
dist/curves/run
