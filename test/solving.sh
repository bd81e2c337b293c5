#!/bin/sh
# Checks the time and memory of solves and gradings. A .stet script isn't optimized, so this builds one.
set -e
stet build bench/solving.stet -o tmp/solving
tmp/solving
