#!/bin/sh
# Audits and times orders of 10,000 cartons, for README.md's table. It also times up to 20,000 small
# cartons for several stops, and up to 10,000 on trays that stick out. Run it in the package's folder.
set -e
. test/common.sh

build_library
run_tests_tagged slow_orders -timeout 30m -v
