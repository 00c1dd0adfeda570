#!/bin/sh
# Tries each group with 100 seeds, which takes a few minutes. Run it in the package's folder.
exec test/flares.sh 100
