#!/bin/sh
# Runs the streaming service's load at its full size, on real threads. The expected line is what the
# package printed before it was tuned, when it wrote and added up each copy by itself.
set -eu

expected="checksum 16845038614201065007, in 414 chunks"
stet build bench/streams.stet -o tmp/streams
test "$(tmp/streams 100)" = "$expected"
test "$(tmp/streams 100 10000 by-word)" = "$expected"

# With collect, the 30 reports show all 48,000,000 packets, each in the interval that it came in.
expected="1600000 packets, in 80000 entries, of which 40000 are freed"
output=$(tmp/streams 300 10000 collect)
test "$(echo "$output" | grep -v '^checksum')" = "$(for _ in $(seq 30); do echo "$expected"; done)"
