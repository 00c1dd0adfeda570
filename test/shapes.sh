#!/bin/sh
# Builds the library for C, and tries it on smooth shapes in noise. It runs in the package's folder.
set -eu

stet build --lib c burstfinder.stet -o dist/shapes
cc -O2 -Wall -Wextra -Werror -Idist/shapes hosts/c/shapes.c hosts/c/sky.c hosts/c/receiver.c dist/shapes/libburstfinder.a -lm -o dist/shapes/run
dist/shapes/run
