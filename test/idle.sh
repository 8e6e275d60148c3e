#!/bin/sh
# Checks the reports of 10,000 streams, of which 1,000 had traffic and 100 closed, on real threads.
# The first two skip idle blocks, and the third is plain.
set -eu

expected="16000 packets, in 4400 entries, of which 400 are freed
0 packets, in 0 entries, of which 0 are freed
0 packets, in 39600 entries, of which 0 are freed"

stet build bench/idle.stet -o tmp/idle
output=$(tmp/idle 1)
test "$output" = "$expected"
