#!/bin/sh
# Builds the library for C, and checks that its memory doesn't grow. It runs in the package's folder.
set -eu

if ! printf '#include <malloc.h>\nstruct mallinfo2 info;\n' | cc -x c -c -o /dev/null - 2> /dev/null; then
  echo "This C library has no mallinfo2, so the heap can't be measured." > "${SKIP_FILE:-/dev/stderr}"
  exit 0
fi

stet build --lib c burstfinder.stet -o dist/memory
cc -O2 -Wall -Wextra -Werror -Idist/memory hosts/c/memory.c hosts/c/receiver.c dist/memory/libburstfinder.a -lm -o dist/memory/run
GLIBC_TUNABLES=glibc.malloc.tcache_count=0 dist/memory/run
