#!/bin/sh
# Runs packsheet's Go tests, and then tries the command as it's built.
set -e
. test/common.sh

example=$(readme_block "Print a packer's sheet" 2)
want=$(readme_block "Print a packer's sheet" 3)

build_library
cd "$work/library"
go test -count=1 ./cmd/...

# README.md's example prints what it says.
[ "$(sh -c "$example")" = "$want" ]

# The built command plans the largest order that it takes, and refuses one more carton.
go build -o built/packsheet ./cmd/packsheet
packsheet_for() {
  built/packsheet <<END
{"Pallet": {"Length": 1200, "Width": 800, "MaxHeight": 1500, "MaxWeight": 1000000 $3}, $2
 "Lines": [{"Name": "tea", "Quantity": $1, "Stop": 1,
            "Length": 100, "Width": 100, "Height": 100, "Weight": 100, "CrushLimit": 100000}]}
END
}

[ "$(packsheet_for 20000 | grep -c '[0-9]\. tea')" = 20000 ]
[ "$(packsheet_for 20001 2>/dev/null || echo "exit $?")" = "exit 1" ]

# It plans that order onto trucks too, and prints nothing for a bad fleet.
fleet_of() { echo '"Fleet": {"Trucks": '"$1"', "Places": 8, "Payload": 3000000, "PalletWeight": 25000},'; }

[ "$(packsheet_for 20000 "$(fleet_of 2)" | grep -c '[0-9]\. tea')" = 20000 ]
[ "$(packsheet_for 1 "$(fleet_of 0)" 2>/dev/null || echo "exit $?")" = "exit 1" ]

# It does the same for an overhang.
[ "$(packsheet_for 20000 '' ', "Overhang": 40' | grep -c '[0-9]\. tea')" = 20000 ]
[ "$(packsheet_for 1 '' ', "Overhang": 41' 2>/dev/null || echo "exit $?")" = "exit 1" ]
