#!/bin/sh
# Runs the Go tests of tilings, fragile cartons and times, which would make test/hosts.sh too long.
set -e
. test/common.sh

build_library
run_tests_tagged packing
