#!/bin/sh
# Releases importer/main.stet in a project of its own. A user's project proves this package's claims
# again, without proofs/found/, so one that's proved here can still fail there.
set -eu

package=$PWD
scratch=$(mktemp -d)
trap 'rm -rf "$scratch"' EXIT

stet new "$scratch/user" tool empty
cd "$scratch/user"
stet add "$package" metrics/loghist
sed 's|^import loghist|import metrics/loghist|' "$package/importer/main.stet" > src/main.stet
stet prove
stet release
out/main
