#!/bin/sh
# Checks that each program in README.md runs as shown, and prints the block that follows it.
set -eu

. test/helpers/importing.sh

# Prints the block that comes this many after the start of the nth program.
readme_block() {
  awk -v program="$1" -v later="$2" '
    /^```stet/ { programs++; blocks = 0 }
    /^```/ { is_inside = !is_inside; if (!is_inside) blocks++; next }
    is_inside && programs == program && blocks == later
  ' "$package/README.md"
}

program_count=$(grep -c '^```stet' README.md)
for program in $(seq "$program_count"); do
  readme_block "$program" 0 > "$projects/program"
  enter_importer "example$program" < "$projects/program"
  output=$(stet run)
  test "$output" = "$(readme_block "$program" 1)"
done
