#!/bin/sh
# Thins graphs of a million edges with an optimized build, which checks its own results and times.
set -e
mkdir -p tmp
stet build bench/main.stet -o tmp/large
tmp/large 1000000
