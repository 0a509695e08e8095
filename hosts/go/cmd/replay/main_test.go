package main

import (
	_ "embed"
	"io"
	"strings"
	"testing"
)

//go:embed outage.txt
var outage string

func TestTheOutageIsTwoIncidents(t *testing.T) {
	const want = `incident 1 (changes: 6, updates: 12)
  candidate: lost AS64510-AS64520 (other routes on it: 0)
  unreachable: 198.51.100.0/24
incident 2 (changes: 6, updates: 6)
  candidate: gained AS64510-AS64520 (other routes on it: 0)
`
	var out strings.Builder
	if err := replay(strings.NewReader(outage), &out); err != nil || out.String() != want {
		t.Fatalf("got %v and\n%s", err, &out)
	}
}

func TestABadLineIsNamed(t *testing.T) {
	for _, line := range []string{
		"0 announce 1",
		"soon announce 1 10.0.0.0/8 1",
		"9223372036854775807 announce 1 10.0.0.0/8 1",
		"0 announce -1 10.0.0.0/8 1",
		"0 announce 1 10.0.0.0/33 1",
		"0 announce 1 10.0.0.0/8 4294967296",
		"0 withdraw 1 10.0.0.0/8 1",
		"0 mention 1 10.0.0.0/8",
	} {
		err := replay(strings.NewReader("\n"+line), io.Discard)
		if err == nil || !strings.HasPrefix(err.Error(), "line 2: ") {
			t.Errorf("%q gave %v", line, err)
		}
	}
}
