#!/bin/sh
# A program that passes an output for an input, or an input for an output, mustn't compile.
set -eu

mkdir -p tmp
program=tmp/swapped_ports.stet
trap 'rm -f "$program"' EXIT

# Checks a program that reads the crosspoint with these arguments.
check() {
  cat > "$program" <<END
import crosspoint { GainTable, Input, Output }

pub fn read(matrix: GainTable, input: Input, output: Output) -> F32 {
  matrix.gain(input, output) + matrix.gain($1)
}
END
  stet check "$program" 2>&1
}

check "input, output"
for arguments in "output, output" "input, input"; do
  if report=$(check "$arguments"); then
    echo "gain($arguments) compiled"
    exit 1
  fi

  case $report in
    *type-mismatch*) ;;
    *) echo "$report"; exit 1 ;;
  esac
done
