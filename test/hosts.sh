#!/bin/sh
# Builds the library for Go, and runs Go's tests. It runs in the package's folder, and works on a
# copy so that it doesn't replace a release in hosts/go/lib.
set -eu

work=$(mktemp -d)
trap 'rm -rf "$work"' EXIT
cp -R hosts/go/go.mod hosts/go/*.go hosts/go/library.c hosts/go/cmd "$work"

stet build --lib c copperline.stet -o "$work/lib"
cd "$work"
go vet ./...
go test -count=1 ./...
