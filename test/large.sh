#!/bin/sh
# Runs the benchmark on a 64 MB arena. It panics if an arena doesn't fill to its last word, doesn't
# empty again, or loses a node. Work that grew with the number of blocks would take hours here.
set -e
mkdir -p tmp
stet build bench/main.stet -o tmp/large-bench
timeout 120 tmp/large-bench 16384
