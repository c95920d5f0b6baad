#!/bin/sh
# Times and audits orders of 10,000 cartons, for README.md's table. Run it in the package's folder.
set -e

stet build --lib c pallets.stet -o hosts/go/built
cd hosts/go
go test -count=1 -tags slow -timeout 30m -v -run TestLargeOrders .
