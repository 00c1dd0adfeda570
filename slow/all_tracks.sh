#!/bin/sh
# Tries each measured sky with many more seeds, which takes a few minutes. Run it in the package's folder.
test/tracks.sh 100 && test/any_tracks.sh 500
