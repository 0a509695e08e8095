#!/bin/sh
# Builds the library for Go, and runs the Go tests. It runs in the package's folder.
set -e

stet build churn.stet --lib c -o hosts/go/lib

# A stray header in the temporary folder once gave Go the wrong sizes, so leave one there.
TMPDIR=$(mktemp -d)
export TMPDIR
trap 'rm -r "$TMPDIR"' EXIT
mkdir "$TMPDIR/lib"
echo '#error "this is not the header of the library"' | tee "$TMPDIR/churn.h" > "$TMPDIR/lib/churn.h"

cd hosts/go
go vet ./...
go test -count=1 -race ./...

# The Go tests don't go through the replay's command line.
feed='0 announce 1 10.0.0.0/8 1 2
1000 down 1
loaded'
with=$(echo "$feed" | go run ./cmd/replay -outages)
without=$(echo "$feed" | go run ./cmd/replay)
test "$with" = 'still unreachable: 10.0.0.0/8 (since: 1130)'
test -z "$without"
