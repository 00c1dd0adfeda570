#!/bin/sh
# Tries each patchy sky with 100 seeds or more, which takes over a minute. Run it in the package's folder.
exec test/patches.sh 100
