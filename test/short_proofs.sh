#!/bin/sh
# Checks that every claim is proved by the short search, with nothing saved from an earlier one. An
# importer doesn't get proofs/found/, and a proof that only just passes here may be lost there. If
# this fails, add a step to the proof that it names.
set -eu

sources=$(mktemp -d)
trap 'rm -rf "$sources"' EXIT
mkdir -p "$sources/proofs" "$sources/space/proofs"
for file in *.stet proofs/*.stet space/*.stet space/proofs/*.stet; do
  cp "$file" "$sources/$file"
done
cd "$sources"
stet prove --fresh perworker.stet
