#!/bin/sh
# Sets up README.md's caller as a module of its own, and runs it before and after its modules are
# vendored.
set -e
. test/common.sh

build_library
mkdir "$work/service"
awk '/^```/ && inside { exit } inside { print } /^```go/ { inside = 1 }' README.md > "$work/service/main.go"

cd "$work/service"
cat > go.mod <<END
module service
go 1.22
require pallets v0.0.0
replace pallets => ../library
END

want="pallet 1: carton 1 at 0, 0, 0
pallet 1: carton 0 at 0, 400, 0
carton 2 is left off: too large for the pallet, however it's turned"

[ "$(go run .)" = "$want" ]

# With the original gone, the build fails if it needs any file that wasn't vendored.
go mod vendor
rm -r ../library
[ "$(go run -mod=vendor .)" = "$want" ]
