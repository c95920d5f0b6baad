#!/bin/sh
# Audits and times routes of real size, for README.md's table. Run it in the package's folder.
set -e
. test/common.sh

build_library
run_tests_tagged slow_routes -timeout 30m -v
