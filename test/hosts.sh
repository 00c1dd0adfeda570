#!/bin/sh
# Builds the library for C, and runs the sample recorder and the C tests. It runs in the package's folder.
set -eu

stet build --lib c burstfinder.stet -o dist/c
for program in recorder tests; do
  cc -O2 -Wall -Wextra -Werror -Idist/c hosts/c/$program.c hosts/c/receiver.c dist/c/libburstfinder.a -lm -o dist/$program
done

dist/recorder > dist/recorder.txt
diff - dist/recorder.txt <<END
Burst at 119 s: 7 s long, 200 to 40 MHz, -40 MHz/s, 23 channels masked
  Peak of 10.6 at 120.00 s and 199 MHz, 1 track
Burst at 231 s: 268 s long, 160 to 60 MHz, -0.4 MHz/s, 22 channels masked
  Peak of 6.3 at 287.25 s and 141 MHz, 1 track
END

dist/tests
