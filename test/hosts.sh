#!/bin/sh
# Builds the library for Go, and runs the Go tests. It runs in the package's folder.
set -e
top=$PWD

stet build churn.stet --lib c -o hosts/go/lib

# A stray header in the temporary folder once gave Go the wrong sizes, so leave one there.
TMPDIR=$(mktemp -d)
export TMPDIR
trap 'rm -r "$TMPDIR"' EXIT
mkdir "$TMPDIR/lib"
echo '#error "this is not the header of the library"' | tee "$TMPDIR/churn.h" > "$TMPDIR/lib/churn.h"

cd hosts/go
go vet ./...
go test -count=1 -race ./...

# The Go tests don't go through the replay's command line.
feed='0 announce 1 10.0.0.0/8 1 2
1000 down 1
loaded'
with=$(echo "$feed" | go run ./cmd/replay -outages)
without=$(echo "$feed" | go run ./cmd/replay)
test "$with" = 'still unreachable: 10.0.0.0/8 (since: 1130)'
test -z "$without"

go build -o "$TMPDIR/replay" ./cmd/replay
printf '%s\n' '0 announce 1 198.51.100.0/24 1 3 8' loaded '0 withdraw 1 198.51.100.0/24' > "$TMPDIR/feed.txt"
cd "$TMPDIR"

incident='incident 1 (changes: 1, updates: 1)
  candidate: lost AS1-AS3 (other routes on it: 0)
  candidate: lost AS3-AS8 (other routes on it: 0)
  unreachable: 198.51.100.0/24'
test "$(./replay < feed.txt)" = "$incident"
test "$(./replay -outages < feed.txt)" = "$incident
still unreachable: 198.51.100.0/24 (since: 130)"

# The first word is the argument that the replay has to name, and the rest are all its arguments.
refuses() {
  stray=$1
  shift
  status=0
  ./replay "$@" < feed.txt > out 2> err || status=$?
  if [ $status != 2 ] || [ -s out ] || ! grep -qF "\"$stray\"" err || ! grep -q 'standard input' err; then
    echo "replay $* exited with $status, and should have refused \"$stray\":"
    cat out err
    exit 1
  fi
}

refuses outages outages
refuses –outages –outages # That's an en dash.
refuses - - -outages
refuses feed.txt feed.txt -outages
refuses feed.txt -outages feed.txt
refuses false -outages false

# No word is ever ignored, whatever options stand around it.
for stray in x 0 true '' ' -outages' 'two words' - /dev/stdin; do
  for before in '' -outages --outages -outages=false '-outages -outages' -- '-outages --'; do
    for after in '' -outages -bogus another; do
      refuses "$stray" $before "$stray" $after
    done
  done
done
refuses -outages -- -outages

# README.md's first example, in a module of its own. It builds against a copy of the package, and
# then from its vendor folder once that copy is gone.
cp -R "$top/hosts/go" package
mkdir collector
cd collector
awk '/^```$/ && inside { exit } inside; /^```go$/ { inside = 1 }' "$top/README.md" > main.go
line=$(sed -n 's/^This prints `\([^`]*\)`.*/\1/p' "$top/README.md")
test -n "$line"
go mod init collector
printf '%s\n' 'require churn v0.0.0' 'replace churn => ../package' >> go.mod
test "$(go run .)" = "$line"

go mod vendor
diff -r ../package/lib vendor/churn/lib
rm -r ../package
test "$(go run .)" = "$line"
