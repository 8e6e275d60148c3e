#!/bin/sh
# Checks that a program which misuses a handle doesn't compile, and that it's for the right reason.
set -eu

mkdir -p tmp
program=tmp/misuse.stet
trap 'rm -f "$program"' EXIT

# Checks a program that has a pool and a block, and then these lines.
check() {
  {
    printf 'import perworker { Pool }\n\nfn main() {\n'
    printf '  %s\n' 'var pool = Pool.new(2)' 'block = pool.allocate([0])' "$@"
    printf '}\n'
  } > "$program"
  stet check "$program" 2>&1
}

expect_refusal() {
  if report=$(check "$@") || ! echo "$report" | grep -q 'error: use-after-move'; then
    printf 'This should be refused as a use after a move: %s\n%s\n' "$*" "$report" >&2
    exit 1
  fi
}

check '_ = pool.total(block)' 'pool.free(block)'
expect_refusal 'pool.free(block)' 'pool.free(block)'
expect_refusal 'pool.free(block)' '_ = pool.total(block)'
expect_refusal 'var twin = block' 'pool.free(twin)' 'pool.free(block)'
expect_refusal 'var twin = pool' 'twin.free(block)' '_ = pool.allocate([0])'
