// Each field of an incident, and each setting, crosses between Go and the library intact.

package churn

import (
	"net/netip"
	"testing"
	"time"
)

func TestAnIncidentArrivesWhole(t *testing.T) {
	c, both := open(t), blocks("192.0.2.0/24", "2001:db8::1:0/112")
	const session, far = 1<<63 + 5, 4_200_000_000
	check(t, c.Announce(second(0), session, both, []uint32{1, 2, far}))
	flush(t, c)

	check(t, c.Announce(second(1), session, both, []uint32{1, 3, far}))
	check(t, c.Withdraw(second(2), session, both[1:]))
	same(t, advance(t, c, second(130)), []Incident{})

	same(t, advance(t, c, second(131)), []Incident{{
		Changes: []Change{
			{session, both[0], []uint32{1, 2, far}, []uint32{1, 3, far}, second(1), second(1), 1, false},
			{session, both[1], []uint32{1, 2, far}, nil, second(1), second(2), 2, false},
		},
		Candidates:  []Candidate{{Kind: LinkLost, Link: Link{1, 2}}, {Kind: LinkLost, Link: Link{2, far}}},
		Unreachable: both[1:],
		Flaps:       []Flap{},
	}})
}

func TestTheDefaultsAreTheOnesInTheReadme(t *testing.T) {
	same(t, DefaultSettings(), Settings{Quiet: 70 * time.Second, MaxWait: 10 * time.Minute, Window: time.Minute})
}

// Each wait has a length of its own here, so that one can't stand in for another.
func TestAFlappingRouteArrivesOnTimeToTheMicrosecond(t *testing.T) {
	c, err := New(Settings{Quiet: 5 * time.Microsecond, MaxWait: 9 * time.Microsecond, Window: 2 * time.Microsecond})
	check(t, err)
	defer c.Close()
	at := func(n time.Duration) time.Time { return second(0).Add(n * time.Microsecond) }
	both := blocks("192.0.2.0/24", "198.51.100.0/24")
	check(t, c.Announce(at(0), 1, both, []uint32{1, 2}))
	flush(t, c)

	check(t, c.Withdraw(at(1), 1, both[:1]))
	check(t, c.Announce(at(5), 1, both[:1], []uint32{1, 4}))
	check(t, c.Announce(at(9), 1, both[:1], []uint32{1, 3}))
	same(t, advance(t, c, at(11)), []Incident{})

	same(t, advance(t, c, at(12)), []Incident{{
		Changes: []Change{{1, both[0], []uint32{1, 2}, []uint32{1, 3}, at(1), at(9), 3, true}},
		Candidates: []Candidate{
			{Kind: LinkGained, Link: Link{1, 3}},
			{Kind: LinkLost, Link: Link{1, 2}, OtherRoutes: 1},
		},
		Unreachable: []netip.Prefix{},
		Flaps:       []Flap{},
	}})
}

func TestFlapsArriveWhole(t *testing.T) {
	c, known, unknown := open(t), blocks("192.0.2.0/24"), blocks("2001:db8::/32")
	check(t, c.Announce(second(0), 1, known, []uint32{1, 2, 3}))
	flush(t, c)

	for at := 0; at < 600; at += 60 {
		check(t, c.Withdraw(second(at), 1, known))
		check(t, c.Announce(second(at+1), 2, unknown, []uint32{4}))
		check(t, c.Withdraw(second(at+2), 2, unknown))
		check(t, c.Announce(second(at+59), 1, known, []uint32{1, 2, 3}))
	}
	same(t, flush(t, c), []Incident{{
		Changes:     []Change{},
		Candidates:  []Candidate{},
		Unreachable: []netip.Prefix{},
		Flaps: []Flap{
			{1, known[0], []uint32{1, 2, 3}, second(0), second(599), 20},
			{2, unknown[0], nil, second(1), second(542), 20},
		},
	}})
}
