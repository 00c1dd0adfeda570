#!/bin/sh
# Builds the library for C, and tries it on many noisy skies. It runs in the package's folder.
set -eu

stet build --lib c burstfinder.stet -o dist/trials
cc -O2 -Wall -Wextra -Werror -Idist/trials hosts/c/trials.c hosts/c/sky.c hosts/c/receiver.c dist/trials/libburstfinder.a -lm -o dist/trials/run
dist/trials/run
