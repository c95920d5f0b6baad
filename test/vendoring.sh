#!/bin/sh
# Sets up README.md's caller as a module of its own, and runs it before and after its modules are
# vendored.
set -e
. test/common.sh

build_library
mkdir "$work/service"
readme_block 'Call it from Go' 1 > "$work/service/main.go"
want=$(readme_block 'Call it from Go' 2)

cd "$work/service"
cat > go.mod <<END
module service
go 1.22
require pallets v0.0.0
replace pallets => ../library
END

[ "$(go run .)" = "$want" ]

# With the original gone, the build fails if it needs any file that wasn't vendored.
go mod vendor
rm -r ../library
[ "$(go run -mod=vendor .)" = "$want" ]
