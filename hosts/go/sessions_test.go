// Sessions that go down and come up, small and large.

package churn

import (
	"errors"
	"sync"
	"testing"
	"time"
)

func TestASessionsIncidentsNameIt(t *testing.T) {
	c, both := open(t), blocks("2001:db8::/32", "192.0.2.0/24")
	const session = 1<<63 + 5
	check(t, c.Up(second(0), session))
	check(t, c.Announce(second(1), session, both, []uint32{1, 2}))
	check(t, c.Complete(second(100), session))
	same(t, advance(t, c, second(229)), []Incident{})

	incidents := advance(t, c, second(230))
	same(t, incidents[0].Candidates, []Candidate{{Kind: SessionCameUp, Session: session}, {Kind: LinkGained, Link: Link{1, 2}}})

	check(t, c.Down(second(300), session))
	same(t, flush(t, c), []Incident{{
		Changes: []Change{
			{session, both[1], []uint32{1, 2}, nil, second(300), second(300), 1, false},
			{session, both[0], []uint32{1, 2}, nil, second(300), second(300), 1, false},
		},
		Candidates:  []Candidate{{Kind: SessionWentDown, Session: session}, {Kind: LinkLost, Link: Link{1, 2}}},
		Unreachable: blocks("192.0.2.0/24", "2001:db8::/32"),
		Flaps:       []Flap{},
	}})
}

func TestSessionCallsCheckTheirTimeAndTheirCondenser(t *testing.T) {
	for _, call := range []func(*Condenser, time.Time, uint64) error{(*Condenser).Down, (*Condenser).Up, (*Condenser).Complete} {
		c := open(t)
		check(t, c.Announce(second(0), 1, nth(0), []uint32{1, 2}))
		fails(t, call(c, time.Unix(1<<62, 0), 1), ErrBadTime)
		same(t, flush(t, c)[0].Candidates, []Candidate{{Kind: LinkGained, Link: Link{1, 2}}})
		c.Close()
		fails(t, call(c, second(0), 1), ErrClosed)
	}
}

func TestALargeSessionResetsInSilenceAndGoesDownAsOneIncident(t *testing.T) {
	c, size := load(t), *tableSize
	began := time.Now()
	check(t, c.Down(second(0), 0))
	t.Logf("Down took %v with %d routes", time.Since(began), size)
	check(t, c.Up(second(30), 0))
	for n := range size {
		check(t, c.Announce(second(30+180*n/size), 0, nth(n), usualPath(0, n)))
	}
	check(t, c.Complete(second(210), 0))
	same(t, flush(t, c), []Incident{})
	t.Logf("the whole reset took %v", time.Since(began))

	began = time.Now()
	check(t, c.Down(second(0), 0))
	incidents := flush(t, c)
	t.Logf("going down for good took %v", time.Since(began))
	same(t, []int{len(incidents), len(incidents[0].Changes), len(incidents[0].Unreachable)}, []int{1, size, size})
	same(t, incidents[0].Candidates, []Candidate{{Kind: SessionWentDown}})
}

func TestALargeSessionThatGoesDownTwiceIsTwoIncidents(t *testing.T) {
	c, all, path := open(t), table(100_000), []uint32{1, 2, 3}
	check(t, c.Announce(second(0), 1, all, path))
	flush(t, c)
	check(t, c.Down(second(0), 1))
	check(t, c.Up(second(80), 1))
	check(t, c.Announce(second(90), 1, all, path))
	incidents := advance(t, c, second(130))
	same(t, []int{len(incidents), len(incidents[0].Changes), len(incidents[0].Unreachable)}, []int{1, len(all), 0})
	same(t, incidents[0].Candidates[0], Candidate{Kind: SessionWentDown, Session: 1})

	check(t, c.Down(second(140), 1))
	incidents = advance(t, c, second(140))
	same(t, len(incidents), 1)
	same(t, incidents[0], Incident{Changes: []Change{}, Candidates: []Candidate{}, Unreachable: all, Flaps: []Flap{}})
	same(t, flush(t, c), []Incident{})
}

// A large session is loading all the while, so its routes are both settled and settling.
func TestASwitchTakesHundredsOfSessionsDownAtOnce(t *testing.T) {
	const sessions, routes = 500, 10
	c := load(t)
	for member := 1; member <= sessions; member++ {
		for n := range routes {
			check(t, c.Announce(second(0), uint64(member), nth(n), usualPath(member, n)))
		}
	}
	flush(t, c)
	check(t, c.Up(second(0), 0))
	for n := range *tableSize {
		check(t, c.Announce(second(100), 0, nth(n), usualPath(0, n)))
	}

	// Each session comes back and sends its table. The odd ones then go down for good.
	began := time.Now()
	var group sync.WaitGroup
	for member := 1; member <= sessions; member++ {
		group.Add(1)
		go func() {
			defer group.Done()
			session := uint64(member)
			err := errors.Join(c.Down(second(100), session), c.Up(second(101), session))
			for n := range routes {
				err = errors.Join(err, c.Announce(second(102), session, nth(n), usualPath(member, n)))
			}
			err = errors.Join(err, c.Complete(second(103), session))
			if member%2 == 1 {
				err = errors.Join(err, c.Down(second(104), session))
			}
			if err != nil {
				t.Error(err)
			}
		}()
	}
	group.Wait()
	t.Logf("%d small sessions reset in %v, beside one of %d routes", sessions, time.Since(began), *tableSize)

	incidents, named := flush(t, c), map[uint64]bool{}
	for _, incident := range incidents {
		session := incident.Changes[0].Session
		named[session] = true
		same(t, incident.Candidates, []Candidate{{Kind: SessionWentDown, Session: session}})
		same(t, []int{int(session % 2), len(incident.Changes)}, []int{1, routes})
	}
	same(t, []int{len(incidents), len(named)}, []int{sessions / 2, sessions / 2})
}
