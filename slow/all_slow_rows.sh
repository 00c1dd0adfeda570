#!/bin/sh
# Tries each sky of slow rows with 100 seeds or more, which takes a minute. Run it in the package's folder.
exec test/slow_rows.sh 100
