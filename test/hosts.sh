#!/bin/sh
# Builds the library for Go, and tests all that's built on it. It runs in the package's folder.
set -e
top=$PWD

TMPDIR=$(mktemp -d)
export TMPDIR
trap 'rm -r "$TMPDIR"' EXIT

# Scripts in this folder run side by side, so the jobs that need this build share one script. Each
# job runs in a subshell, in an empty folder.
main() {
  stet build churn.stet --lib c -o hosts/go/lib
  leave_stray_headers
  go -C hosts/go build -o "$TMPDIR/replay" ./cmd/replay

  job test_go_package
  job test_outages_option
  job test_bare_dashes
  job test_refused_feed
  job test_stray_arguments
  job test_readme_feed
  job test_readme_collector
}

job() (
  echo "$1"
  cd "$(mktemp -d)"
  "$1"
)

# A stray header in the temporary folder once gave Go the wrong sizes, so leave one there.
leave_stray_headers() {
  mkdir "$TMPDIR/lib"
  echo '#error "this is not the header of the library"' | tee "$TMPDIR/churn.h" > "$TMPDIR/lib/churn.h"
}

replay() { "$TMPDIR/replay" "$@"; }

write_feed() {
  printf '%s\n' '0 announce 1 198.51.100.0/24 1 3 8' loaded '0 withdraw 1 198.51.100.0/24' > feed.txt
}

test_go_package() {
  go -C "$top/hosts/go" vet ./...
  go -C "$top/hosts/go" test -count=1 -race ./...
}

# The Go tests don't go through the replay's command line, so this job and the next three do.
test_outages_option() {
  write_feed
  cat > want <<END
incident 1 (changes: 1, updates: 1)
  candidate: lost AS1-AS3 (other routes on it: 0)
  candidate: lost AS3-AS8 (other routes on it: 0)
  unreachable: 198.51.100.0/24
END
  replay < feed.txt > out
  diff want out

  echo 'still unreachable: 198.51.100.0/24 (since: 130)' >> want
  replay -outages < feed.txt > out
  diff want out
}

test_bare_dashes() {
  printf '%s\n' '0 announce 1 192.0.2.0/24 1 2 9' loaded '0 announce 1 192.0.2.0/24 1 2 2 9' > feed.txt
  printf '%s\n' 'incident 1 (changes: 1, updates: 1)' '  candidate: AS2 changed its paths' > want
  replay -- < feed.txt > out
  diff want out
}

test_refused_feed() {
  status=0
  replay -outages > out 2> err <<END || status=$?
5000 announce 2 192.0.2.0/24 5 9
0 announce 1 198.51.100.0/24 1 3 8
1000 withdraw 1 198.51.100.0/24
END
  test $status = 1
  test ! -s out
  grep -q '^replay: line 2: ' err
}

test_stray_arguments() {
  write_feed
  refuses outages outages
  refuses –outages –outages # That's an en dash.
  refuses - - -outages
  refuses feed.txt feed.txt -outages
  refuses feed.txt -outages feed.txt
  refuses false -outages false
  refuses -outages -- -outages

  # No word is ever ignored, whatever options stand around it.
  for stray in x 0 true '' ' -outages' 'two words' - /dev/stdin; do
    for before in '' -outages --outages -outages=false '-outages -outages' -- '-outages --'; do
      for after in '' -outages -bogus another; do
        refuses "$stray" $before "$stray" $after
      done
    done
  done
}

# The first word is the argument that the replay has to name, and the rest are all its arguments.
refuses() {
  named=$1
  shift
  status=0
  replay "$@" < feed.txt > out 2> err || status=$?
  if [ $status != 2 ] || [ -s out ] || ! grep -qF "\"$named\"" err || ! grep -q 'standard input' err; then
    echo "replay $* exited with $status, and should have refused \"$named\":"
    cat out err
    exit 1
  fi
}

# Prints README.md's first block of code in that language.
readme_block() {
  awk -v fence="\`\`\`$1" '/^```$/ && inside { exit } inside; $0 == fence { inside = 1 }' "$top/README.md"
}

test_readme_feed() {
  readme_block sh > example.sh
  readme_block text > want
  test -s want
  (cd "$top"; sh -e "$OLDPWD/example.sh") > out
  diff want out
}

# README.md's first Go example, in a module of its own. It builds against a copy of the package, and
# then from its vendor folder once that copy is gone.
test_readme_collector() {
  cp -R "$top/hosts/go" package
  mkdir collector
  cd collector
  readme_block go > main.go
  line=$(sed -n 's/^This prints `\([^`]*\)`.*/\1/p' "$top/README.md")
  test -n "$line"
  go mod init collector
  printf '%s\n' 'require churn v0.0.0' 'replace churn => ../package' >> go.mod
  test "$(go run .)" = "$line"

  go mod vendor
  diff -r ../package/lib vendor/churn/lib
  rm -r ../package
  test "$(go run .)" = "$line"
}

main
