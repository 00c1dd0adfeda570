#!/bin/sh
# Tries each overlap with 100 seeds, which takes a few minutes. Run it in the package's folder.
exec test/overlaps.sh 100
