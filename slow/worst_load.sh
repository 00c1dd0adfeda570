#!/bin/sh
# Tries the slowest sky that is known, which can take over a minute. Run it in the package's folder.
exec test/load.sh --worst
