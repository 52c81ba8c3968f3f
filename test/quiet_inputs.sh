#!/bin/sh
# Quiet inputs mustn't slow the optimized mixer. A script in Stet would time a development build.
set -eu

stet build tests/quiet_inputs.stet -o tmp/quiet_inputs
tmp/quiet_inputs
