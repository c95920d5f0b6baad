# What the scripts here and in slow/ share. Each reads this in the package's folder.

work=$(mktemp -d)
trap 'rm -rf "$work"' EXIT

# Builds the library into a copy of the Go module, in $work/library, since the scripts run side by
# side.
build_library() {
  mkdir "$work/library"
  cp -R hosts/go/cmd hosts/go/go.mod hosts/go/*.go hosts/go/*.c "$work/library"
  stet build --lib c pallets.stet -o "$work/library/built"
}

# Prints one of README.md's blocks of code, given the heading that it's under and its number there.
readme_block() {
  awk -v heading="## $1" -v wanted="$2" '
    /^## / { is_under = $0 == heading }
    is_under && /^```/ { fences++; next }
    fences == 2 * wanted - 1 { print }
    END { exit fences < 2 * wanted }' README.md
}

# Runs just the Go tests whose files have this build tag. Further arguments go to `go test`.
run_tests_tagged() (
  tag=$1
  shift
  cd "$work/library"
  untagged=$(go test -list . ./... | grep '^Test' | paste -s -d '|' -)
  go test -count=1 -tags "$tag" -skip "^($untagged)\$" "$@" ./...
)
