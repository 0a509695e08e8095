package main

import (
	_ "embed"
	"errors"
	"fmt"
	"io"
	"math/rand/v2"
	"slices"
	"strings"
	"testing"

	"churn"
)

//go:embed outage.txt
var outage string

func TestTheOutageIsTwoIncidents(t *testing.T) {
	const want = `incident 1 (changes: 6, updates: 12)
  candidate: lost AS64510-AS64520 (other routes on it: 0)
  unreachable: 198.51.100.0/24
incident 2 (changes: 6, updates: 6)
  candidate: gained AS64510-AS64520 (other routes on it: 0)
`
	var out strings.Builder
	if err := replay(strings.NewReader(outage), &out, false); err != nil || out.String() != want {
		t.Fatalf("got %v and\n%s", err, &out)
	}
}

func TestFlapsArePrinted(t *testing.T) {
	feed := "0 announce 1 192.0.2.0/24 1 2 3\nloaded\n"
	for at := 0; at < 600; at += 60 {
		feed += fmt.Sprintln(at, "withdraw 1 192.0.2.0/24")
		feed += fmt.Sprintln(at+1, "announce 2 10.0.0.0/8 4")
		feed += fmt.Sprintln(at+2, "withdraw 2 10.0.0.0/8")
		feed += fmt.Sprintln(at+59, "announce 1 192.0.2.0/24 1 2 3")
	}
	const want = `incident 1 (changes: 0, updates: 40)
  flap: 192.0.2.0/24 (session: 1, path: [1 2 3], first: 0, last: 599, updates: 20)
  flap: 10.0.0.0/8 (session: 2, path: none, first: 1, last: 542, updates: 20)
`
	var out strings.Builder
	if err := replay(strings.NewReader(feed), &out, false); err != nil || out.String() != want {
		t.Fatalf("got %v and\n%s", err, &out)
	}
}

func TestSessionsAreNamed(t *testing.T) {
	const feed = `0 announce 1 2001:db8::/32 1 4 7
0 announce 1 198.51.100.0/24 1 3 8
loaded
0 down 1
200 up 3
200 announce 3 192.0.2.0/24 6 9
400 announce 3 203.0.113.0/24 6 9
410 complete 3
`
	const want = `incident 1 (changes: 2, updates: 2)
  candidate: session 1 went down
  unreachable: 198.51.100.0/24
  unreachable: 2001:db8::/32
incident 2 (changes: 2, updates: 2)
  candidate: session 3 came up
  candidate: gained AS6-AS9 (other routes on it: 0)
`
	var out strings.Builder
	if err := replay(strings.NewReader(feed), &out, false); err != nil || out.String() != want {
		t.Fatalf("got %v and\n%s", err, &out)
	}
}

func TestOutagesArePrintedOnlyWhenAskedFor(t *testing.T) {
	const tables = `0 announce 1 2001:db8::/32 1 4 7
0 announce 1 198.51.100.0/24 1 3 8
0 announce 1 192.0.2.0/24 1 2 9
0 announce 2 192.0.2.0/24 5 2 9
loaded
`
	const incident = `incident 1 (changes: 3, updates: 3)
  candidate: session 1 went down
  unreachable: 198.51.100.0/24
  unreachable: 2001:db8::/32
`
	const outages = `still unreachable: 198.51.100.0/24 (since: 130)
still unreachable: 2001:db8::/32 (since: 130)
`
	for _, test := range []struct {
		news        string
		withOutages bool
		want        string
	}{
		{"0 down 1", true, incident + outages},
		{"0 down 1", false, incident},
		{"", true, ""},
		// A "loaded" line discards the incident, but not what it listed.
		{"0 down 1\nloaded", true, outages},
	} {
		var out strings.Builder
		if err := replay(strings.NewReader(tables+test.news), &out, test.withOutages); err != nil || out.String() != test.want {
			t.Errorf("%+v gave %v and\n%s", test, err, &out)
		}
	}
}

func TestASessionsLineThatGoesBackInTimeIsRefused(t *testing.T) {
	for _, action := range []string{"down", "up", "complete"} {
		for seconds, want := range map[int]error{30: nil, 29: churn.ErrClockAhead} {
			feed := fmt.Sprintf("100 %s 1\n%d %s 2", action, seconds, action)
			if err := replay(strings.NewReader(feed), io.Discard, false); !errors.Is(err, want) {
				t.Errorf("%q gave %v", feed, err)
			}
		}
	}
}

func TestABadLineIsNamed(t *testing.T) {
	for _, line := range []string{
		"0 announce 1",
		"soon announce 1 10.0.0.0/8 1",
		"9223372036854775807 announce 1 10.0.0.0/8 1",
		"0 announce -1 10.0.0.0/8 1",
		"0 announce 1 10.0.0.0/33 1",
		"0 announce 1 10.0.0.0/8 4294967296",
		"0 withdraw 1 10.0.0.0/8 1",
		"0 mention 1 10.0.0.0/8",
		"0 reset 1",
		"down",
		"0 down",
		"0 down 1 10.0.0.0/8",
		"0 up -1",
		"9223372036854775807 complete 1",
	} {
		err := replay(strings.NewReader("\n"+line), io.Discard, false)
		if err == nil || !strings.HasPrefix(err.Error(), "line 2: ") {
			t.Errorf("%q gave %v", line, err)
		}
	}
}

func TestAStampFromFarAheadDoesNotHideTheOutage(t *testing.T) {
	feed := strings.Replace(outage, "loaded\n", "loaded\n999999 announce 1 203.0.113.0/24 64501 64510 64540\n", 1)
	var out strings.Builder
	err := replay(strings.NewReader(feed), &out, false)
	if !errors.Is(err, churn.ErrClockAhead) || !strings.HasPrefix(err.Error(), "line 11: ") {
		t.Fatalf("got %v and\n%s", err, &out)
	}
}

// The stamps here are equal or over a quiet time apart, so none is merely a little late.
func TestAFeedIsReadAsItsStampsSayOrElseRefused(t *testing.T) {
	type line struct {
		seconds int
		update  string
	}
	run := func(tables, news []line) (string, error) {
		var feed, out strings.Builder
		for _, l := range tables {
			fmt.Fprintln(&feed, l.seconds, l.update)
		}
		fmt.Fprintln(&feed, "loaded")
		for _, l := range news {
			fmt.Fprintln(&feed, l.seconds, l.update)
		}
		err := replay(strings.NewReader(feed.String()), &out, false)
		return out.String(), err
	}

	rng := rand.New(rand.NewPCG(1, 2))
	draw := func() (lines []line) {
		for range rng.IntN(6) {
			route := fmt.Sprintf("%d 10.%d.0.0/16", rng.IntN(2), rng.IntN(2))
			updates := []string{"withdraw " + route, "announce " + route + " 1 2", "announce " + route + " 1 3"}
			lines = append(lines, line{71 * rng.IntN(6), updates[rng.IntN(3)]})
		}
		return lines
	}
	for range 1000 {
		// A dump of the starting tables may have its stamps in any order.
		tables, news := draw(), draw()
		sorted := slices.Clone(news)
		slices.SortStableFunc(sorted, func(a, b line) int { return a.seconds - b.seconds })
		want, err := run(tables, sorted)
		if err != nil {
			t.Fatalf("%v and then %v gave %v", tables, sorted, err)
		}
		if got, err := run(tables, news); got != want && !errors.Is(err, churn.ErrClockAhead) {
			t.Fatalf("%v and then %v gave %v and\n%swant\n%s", tables, news, err, got, want)
		}
	}
}

func TestALineMayBeUpToAQuietTimeLate(t *testing.T) {
	for seconds, want := range map[int]error{30: nil, 29: churn.ErrClockAhead} {
		feed := fmt.Sprintf("100 announce 1 10.0.0.0/8 1\n%d announce 2 10.0.0.0/8 2", seconds)
		if err := replay(strings.NewReader(feed), io.Discard, false); !errors.Is(err, want) {
			t.Errorf("a line at %d gave %v", seconds, err)
		}
	}
}

// A short route on each link of a path of 16,000 networks, last link first, and then 20 on the path.
func TestAHostilePathStopsTheReplayInsteadOfStallingIt(t *testing.T) {
	const networks = 16_000
	var feed, path, out strings.Builder
	for n := 1; n <= networks; n++ {
		fmt.Fprint(&path, " ", n)
	}
	for n := networks - 1; n >= 1; n-- {
		fmt.Fprintf(&feed, "0 announce 1 10.%d.%d.0/24 %d %d\n", n/256, n%256, n, n+1)
	}
	for n := range 20 {
		fmt.Fprintf(&feed, "0 announce 1 11.0.%d.0/24%s\n", n, &path)
	}
	err := replay(strings.NewReader(feed.String()), &out, false)
	if !errors.Is(err, churn.ErrPathTooLong) || !strings.HasPrefix(err.Error(), "line 16000: ") || out.Len() > 0 {
		t.Fatalf("got %v and %d bytes", err, out.Len())
	}
}

func TestAPathOfOverAThousandEntriesStopsTheReplay(t *testing.T) {
	feed := "0 announce 1 192.0.2.0/24 1 2 9\nloaded\n1000 announce 1 192.0.2.0/24 1 2" + strings.Repeat(" 3", 998)
	if err := replay(strings.NewReader(feed), io.Discard, false); err != nil {
		t.Fatal(err)
	}
	var out strings.Builder
	err := replay(strings.NewReader(feed+" 3"), &out, false)
	if !errors.Is(err, churn.ErrPathTooLong) || !strings.HasPrefix(err.Error(), "line 3: ") || out.Len() > 0 {
		t.Fatalf("got %v and %d bytes", err, out.Len())
	}
}
