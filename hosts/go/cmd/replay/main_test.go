package main

import (
	_ "embed"
	"errors"
	"fmt"
	"math/rand/v2"
	"slices"
	"strings"
	"testing"

	"churn"
)

//go:embed outage.txt
var outage string

const withOutages, withoutOutages = true, false

func run(feed string, withOutages bool) (string, error) {
	var out strings.Builder
	err := replay(strings.NewReader(feed), &out, withOutages)
	return out.String(), err
}

func prints(t *testing.T, feed string, withOutages bool, want string) {
	t.Helper()
	if got, err := run(feed, withOutages); err != nil || got != want {
		t.Errorf("%.300q gave %v and\n%swant\n%s", feed, err, got, want)
	}
}

func accepts(t *testing.T, feed string) {
	t.Helper()
	if _, err := run(feed, withoutOutages); err != nil {
		t.Errorf("%.300q gave %v", feed, err)
	}
}

// refuses checks that the replay names the line and prints nothing. A nil reason matches any.
func refuses(t *testing.T, feed string, line int, reason error) {
	t.Helper()
	for _, outages := range []bool{withoutOutages, withOutages} {
		got, err := run(feed, outages)
		isNamed := err != nil && strings.HasPrefix(err.Error(), fmt.Sprintf("line %d: ", line))
		if !isNamed || (reason != nil && !errors.Is(err, reason)) || got != "" {
			t.Errorf("%.300q gave %v and\n%.300s", feed, err, got)
		}
	}
}

func TestTheOutageIsTwoIncidents(t *testing.T) {
	const want = `incident 1 (changes: 6, updates: 12)
  candidate: lost AS64510-AS64520 (other routes on it: 0)
  unreachable: 198.51.100.0/24
incident 2 (changes: 6, updates: 6)
  candidate: gained AS64510-AS64520 (other routes on it: 0)
`
	prints(t, outage, withoutOutages, want)
}

func TestFlapsArePrinted(t *testing.T) {
	feed := "0 announce 1 192.0.2.0/24 1 2 3\nloaded\n"
	for at := 0; at < 600; at += 60 {
		feed += fmt.Sprintln(at, "withdraw 1 192.0.2.0/24")
		feed += fmt.Sprintln(at+1, "announce 2 10.0.0.0/8 4")
		feed += fmt.Sprintln(at+2, "withdraw 2 10.0.0.0/8")
		feed += fmt.Sprintln(at+59, "announce 1 192.0.2.0/24 1 2 3")
	}
	const want = `incident 1 (changes: 0, updates: 40)
  flap: 192.0.2.0/24 (session: 1, path: [1 2 3], first: 0, last: 599, updates: 20)
  flap: 10.0.0.0/8 (session: 2, path: none, first: 1, last: 542, updates: 20)
`
	prints(t, feed, withoutOutages, want)
}

func TestSessionsAreNamed(t *testing.T) {
	const feed = `0 announce 1 2001:db8::/32 1 4 7
0 announce 1 198.51.100.0/24 1 3 8
loaded
0 down 1
200 up 3
200 announce 3 192.0.2.0/24 6 9
400 announce 3 203.0.113.0/24 6 9
410 complete 3
`
	const want = `incident 1 (changes: 2, updates: 2)
  candidate: session 1 went down
  unreachable: 198.51.100.0/24
  unreachable: 2001:db8::/32
incident 2 (changes: 2, updates: 2)
  candidate: session 3 came up
  candidate: gained AS6-AS9 (other routes on it: 0)
`
	prints(t, feed, withoutOutages, want)
}

func TestOutagesArePrintedOnlyWhenAskedFor(t *testing.T) {
	const tables = `0 announce 1 2001:db8::/32 1 4 7
0 announce 1 198.51.100.0/24 1 3 8
0 announce 1 192.0.2.0/24 1 2 9
0 announce 2 192.0.2.0/24 5 2 9
loaded
`
	const incident = `incident 1 (changes: 3, updates: 3)
  candidate: session 1 went down
  unreachable: 198.51.100.0/24
  unreachable: 2001:db8::/32
`
	const outages = `still unreachable: 198.51.100.0/24 (since: 130)
still unreachable: 2001:db8::/32 (since: 130)
`
	prints(t, tables+"0 down 1", withOutages, incident+outages)
	prints(t, tables+"0 down 1", withoutOutages, incident)
	prints(t, tables, withOutages, "")

	// A "loaded" line discards the incident, but not what it listed.
	prints(t, tables+"0 down 1\nloaded", withOutages, outages)
	const early = "0 announce 1 10.0.0.0/8 1 2\n1000 down 1\nloaded"
	prints(t, early, withOutages, "still unreachable: 10.0.0.0/8 (since: 1130)\n")
	prints(t, early, withoutOutages, "")
}

func TestAMappedAddressIsAnIPv6Block(t *testing.T) {
	prints(t, "0 announce 1 ::ffff:192.0.2.0/24 1 2\nloaded\n0 withdraw 1 ::/24", withOutages, `incident 1 (changes: 1, updates: 1)
  candidate: lost AS1-AS2 (other routes on it: 0)
  unreachable: ::/24
still unreachable: ::/24 (since: 130)
`)
}

func TestOnlyTheStartingTablesMayBeOutOfOrder(t *testing.T) {
	const feed = `5000 announce 2 192.0.2.0/24 5 9
0 announce 1 198.51.100.0/24 1 3 8
1000 withdraw 1 198.51.100.0/24
`
	prints(t, feed+"loaded", withOutages, "")
	refuses(t, feed, 2, churn.ErrClockAhead)
}

func TestASessionsLineThatGoesBackInTimeIsRefused(t *testing.T) {
	for _, action := range []string{"down", "up", "complete"} {
		accepts(t, fmt.Sprintf("100 %s 1\n30 %s 2", action, action))
		refuses(t, fmt.Sprintf("100 %s 1\n29 %s 2", action, action), 2, churn.ErrClockAhead)
	}
}

func TestABadLineIsNamed(t *testing.T) {
	for _, line := range []string{
		"0 announce 1",
		"soon announce 1 10.0.0.0/8 1",
		"9223372036854775807 announce 1 10.0.0.0/8 1",
		"0 announce -1 10.0.0.0/8 1",
		"0 announce 1 10.0.0.0/33 1",
		"0 announce 1 10.0.0.0/8 4294967296",
		"0 withdraw 1 10.0.0.0/8 1",
		"0 mention 1 10.0.0.0/8",
		"0 reset 1",
		"down",
		"0 down",
		"0 down 1 10.0.0.0/8",
		"0 up -1",
		"9223372036854775807 complete 1",
	} {
		refuses(t, "\n"+line, 2, nil)
	}
}

func TestAStampFromFarAheadDoesNotHideTheOutage(t *testing.T) {
	feed := strings.Replace(outage, "loaded\n", "loaded\n999999 announce 1 203.0.113.0/24 64501 64510 64540\n", 1)
	refuses(t, feed, 11, churn.ErrClockAhead)
}

// The stamps here are equal or over a quiet time apart, so none is merely a little late.
func TestAFeedIsReadAsItsStampsSayOrElseRefused(t *testing.T) {
	type line struct {
		seconds int
		update  string
	}
	runLines := func(tables, news []line) (string, error) {
		var feed strings.Builder
		for _, l := range tables {
			fmt.Fprintln(&feed, l.seconds, l.update)
		}
		fmt.Fprintln(&feed, "loaded")
		for _, l := range news {
			fmt.Fprintln(&feed, l.seconds, l.update)
		}
		return run(feed.String(), withoutOutages)
	}

	rng := rand.New(rand.NewPCG(1, 2))
	draw := func() (lines []line) {
		for range rng.IntN(6) {
			route := fmt.Sprintf("%d 10.%d.0.0/16", rng.IntN(2), rng.IntN(2))
			updates := []string{"withdraw " + route, "announce " + route + " 1 2", "announce " + route + " 1 3"}
			lines = append(lines, line{71 * rng.IntN(6), updates[rng.IntN(3)]})
		}
		return lines
	}
	for range 1000 {
		// A dump of the starting tables may have its stamps in any order.
		tables, news := draw(), draw()
		sorted := slices.Clone(news)
		slices.SortStableFunc(sorted, func(a, b line) int { return a.seconds - b.seconds })
		want, err := runLines(tables, sorted)
		if err != nil {
			t.Fatalf("%v and then %v gave %v", tables, sorted, err)
		}
		if got, err := runLines(tables, news); got != want && !errors.Is(err, churn.ErrClockAhead) {
			t.Fatalf("%v and then %v gave %v and\n%swant\n%s", tables, news, err, got, want)
		}
	}
}

func TestALineMayBeUpToAQuietTimeLate(t *testing.T) {
	accepts(t, "100 announce 1 10.0.0.0/8 1\n30 announce 2 10.0.0.0/8 2")
	refuses(t, "100 announce 1 10.0.0.0/8 1\n29 announce 2 10.0.0.0/8 2", 2, churn.ErrClockAhead)
}

// A short route on each link of a path of 16,000 networks, last link first, and then 20 on the path.
func TestAHostilePathStopsTheReplayInsteadOfStallingIt(t *testing.T) {
	const networks = 16_000
	var feed, path strings.Builder
	for n := 1; n <= networks; n++ {
		fmt.Fprint(&path, " ", n)
	}
	for n := networks - 1; n >= 1; n-- {
		fmt.Fprintf(&feed, "0 announce 1 10.%d.%d.0/24 %d %d\n", n/256, n%256, n, n+1)
	}
	for n := range 20 {
		fmt.Fprintf(&feed, "0 announce 1 11.0.%d.0/24%s\n", n, &path)
	}
	refuses(t, feed.String(), 16_000, churn.ErrPathTooLong)
}

func TestAPathOfOverAThousandEntriesStopsTheReplay(t *testing.T) {
	feed := "0 announce 1 192.0.2.0/24 1 2 9\nloaded\n1000 announce 1 192.0.2.0/24 1 2" + strings.Repeat(" 3", 998)
	accepts(t, feed)
	refuses(t, feed+" 3", 3, churn.ErrPathTooLong)
}
