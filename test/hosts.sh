#!/bin/sh
# Builds the library for Go, and runs the Go tests. It runs in the package's folder.
set -e

stet build churn.stet --lib c -o hosts/go/lib

# A stray header in the temporary folder once gave Go the wrong sizes, so leave one there.
TMPDIR=$(mktemp -d)
export TMPDIR
trap 'rm -r "$TMPDIR"' EXIT
mkdir "$TMPDIR/lib"
echo '#error "this is not the header of the library"' | tee "$TMPDIR/churn.h" > "$TMPDIR/lib/churn.h"

cd hosts/go
go vet ./...
go test -count=1 -race ./...
