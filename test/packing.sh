#!/bin/sh
# Runs the Go tests of tilings, fragile cartons and times. It runs in the package's folder, and
# builds elsewhere, since test/hosts.sh may be running too.
set -e

work=$(mktemp -d)
trap 'rm -rf "$work"' EXIT

cp -R hosts/go/cmd hosts/go/go.mod hosts/go/*.go hosts/go/*.c "$work"
stet build --lib c pallets.stet -o "$work/built"
cd "$work"
go test -count=1 -run 'Quick|Slower|Tile|Fragile' ./...
