#!/bin/sh
# Runs the streaming service's load at its full size, on real threads. The expected line is what the
# package printed before it was tuned, when it wrote and added up each copy by itself.
set -eu

expected="checksum 16845038614201065007, in 414 chunks"
stet build bench/streams.stet -o tmp/streams
test "$(tmp/streams 100)" = "$expected"
test "$(tmp/streams 100 10000 by-word)" = "$expected"
