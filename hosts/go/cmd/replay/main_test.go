package main

import (
	_ "embed"
	"errors"
	"io"
	"strings"
	"testing"

	"churn"
)

//go:embed outage.txt
var outage string

func TestTheOutageIsTwoIncidents(t *testing.T) {
	const want = `incident 1 (changes: 6, updates: 12)
  candidate: lost AS64510-AS64520 (other routes on it: 0)
  unreachable: 198.51.100.0/24
incident 2 (changes: 6, updates: 6)
  candidate: gained AS64510-AS64520 (other routes on it: 0)
`
	var out strings.Builder
	if err := replay(strings.NewReader(outage), &out); err != nil || out.String() != want {
		t.Fatalf("got %v and\n%s", err, &out)
	}
}

func TestABadLineIsNamed(t *testing.T) {
	for _, line := range []string{
		"0 announce 1",
		"soon announce 1 10.0.0.0/8 1",
		"9223372036854775807 announce 1 10.0.0.0/8 1",
		"0 announce -1 10.0.0.0/8 1",
		"0 announce 1 10.0.0.0/33 1",
		"0 announce 1 10.0.0.0/8 4294967296",
		"0 withdraw 1 10.0.0.0/8 1",
		"0 mention 1 10.0.0.0/8",
	} {
		err := replay(strings.NewReader("\n"+line), io.Discard)
		if err == nil || !strings.HasPrefix(err.Error(), "line 2: ") {
			t.Errorf("%q gave %v", line, err)
		}
	}
}

func TestAStampFromFarAheadDoesNotHideTheOutage(t *testing.T) {
	feed := strings.Replace(outage, "loaded\n", "loaded\n999999 announce 1 203.0.113.0/24 64501 64510 64540\n", 1)
	var out strings.Builder
	err := replay(strings.NewReader(feed), &out)
	if !errors.Is(err, churn.ErrClockAhead) || !strings.HasPrefix(err.Error(), "line 11: ") {
		t.Fatalf("got %v and\n%s", err, &out)
	}
}
