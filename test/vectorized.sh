#!/bin/sh
# Runs the two full-size scripts with the processor's vector instructions, which only an optimized
# build uses. A processor that has AVX-512 runs other code than one that doesn't, so this tries both.
set -eu

for script in full_size mixer_full_size; do
  for option in "" --no-avx512; do
    stet build "test/$script.stet" $option -o "tmp/vectorized_$script"
    "tmp/vectorized_$script"
  done
done
