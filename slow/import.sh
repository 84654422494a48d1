#!/bin/sh
# Proves a program that imports the package. It doesn't get the searches that are saved in
# proofs/found/, so a proof that only just passes here can fail there.
set -e
package=$(pwd)
scratch=$(mktemp -d)
trap 'rm -rf "$scratch"' EXIT

stet new "$scratch/user" tool empty
cd "$scratch/user"
stet add "$package" local/nearby
sed 's|^import nearby|import local/nearby|' "$package/bench/main.stet" > src/main.stet
stet prove
