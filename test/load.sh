#!/bin/sh
# Runs the load at its full size. Its digest covers every address, size and count that it was given,
# so any change in where a block goes shows here.
set -e
mkdir -p tmp
stet build bench/load.stet -o tmp/load-test
digest=$(timeout 120 tmp/load-test 1)
test "$digest" = f7c3348ce0d641ca
