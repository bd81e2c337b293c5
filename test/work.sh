#!/bin/sh
# Checks that `work` bounds the time of a call. A .stet script isn't optimized, so this builds one.
set -e
stet build bench/hard.stet -o tmp/hard
tmp/hard
