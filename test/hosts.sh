#!/bin/sh
# Runs the library's Go tests, apart from those whose files have a build tag.
set -e
. test/common.sh

build_library
cd "$work/library"
go vet -tags packing,slow_orders,slow_routes ./...
go test -count=1 .
