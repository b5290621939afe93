#!/bin/sh
# Builds the library for Go, and runs Go's tests. It runs in the package's folder.
set -eu

stet build --lib c copperline.stet -o hosts/go/lib
cd hosts/go
go vet ./...
go test -count=1 ./...
