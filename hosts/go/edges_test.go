// Odd blocks and times, bad arguments, a closed condenser, and calls that race.

package churn

import (
	"errors"
	"net/netip"
	"sync"
	"testing"
	"time"
)

func TestOddBlocksComeBackAsTheyWent(t *testing.T) {
	c := open(t)
	odd := blocks("0.0.0.0/0", "::/0", "255.255.255.255/32", "10.0.0.0/8", "::ffff:10.0.0.0/104", "::ffff:0:0/96")
	check(t, c.Announce(second(0), 1, odd, []uint32{1, 2}))
	flush(t, c)
	check(t, c.Withdraw(second(0), 1, odd))
	same(t, flush(t, c)[0].Unreachable, odd)
}

func TestBitsAfterABlocksLengthAreIgnored(t *testing.T) {
	c := open(t)
	check(t, c.Announce(second(0), 1, blocks("10.0.0.0/8"), []uint32{1, 2}))
	flush(t, c)
	check(t, c.Announce(second(0), 1, blocks("10.1.2.3/8"), []uint32{1, 2}))
	same(t, flush(t, c), []Incident{})
}

func TestBadArgumentsChangeNothing(t *testing.T) {
	_, err := New(Settings{})
	fails(t, err, ErrBadSettings)

	c := open(t)
	check(t, c.Announce(second(0), 1, nth(0), []uint32{1, 2}))
	fails(t, c.Withdraw(second(0), 1, append(nth(0), netip.Prefix{})), ErrBadBlock)
	fails(t, c.Announce(time.Unix(1<<62, 0), 1, nth(0), nil), ErrBadTime)
	_, err = c.Advance(time.Unix(-1<<50, 0))
	fails(t, err, ErrBadTime)
	_, err = c.Advance(second(-71))
	fails(t, err, ErrClockAhead)
	same(t, flush(t, c)[0].Candidates, []Candidate{{Kind: LinkGained, Link: Link{1, 2}}})
}

func TestTheFirstAndLastTimesAreAccepted(t *testing.T) {
	c := open(t)
	check(t, c.Announce(time.Unix(-maxSeconds, 0), 1, nth(0), nil))
	check(t, c.Announce(time.Unix(maxSeconds, -1), 1, nth(1), nil))
	same(t, len(flush(t, c)), 2)
}

func TestAClosedCondenserSaysSo(t *testing.T) {
	c := open(t)
	c.Close()
	fails(t, c.Announce(second(0), 1, nth(0), nil), ErrClosed)
	fails(t, c.Withdraw(second(0), 1, nth(0)), ErrClosed)
	_, err := c.Advance(second(0))
	fails(t, err, ErrClosed)
	_, err = c.Flush()
	fails(t, err, ErrClosed)
	_, err = c.Outages()
	fails(t, err, ErrClosed)
}

func TestSessionsCanPushWhileOthersCollect(t *testing.T) {
	const sessions, routes = 8, 2000
	c := open(t)
	var mutex sync.Mutex
	seen := map[uint64]map[netip.Prefix]int{}
	collect := func(incidents []Incident) {
		mutex.Lock()
		defer mutex.Unlock()
		for _, incident := range incidents {
			for _, change := range incident.Changes {
				seen[change.Session][change.Block]++
			}
		}
	}
	for session := range uint64(sessions) {
		seen[session] = map[netip.Prefix]int{}
	}

	var group sync.WaitGroup
	for session := range uint64(sessions) {
		group.Add(1)
		go func() {
			defer group.Done()
			for n := range routes {
				// Half the routes are announced again later. No session gets a quiet time ahead of another.
				now := second(0).Add(time.Duration(n) * 30 * time.Millisecond)
				twice := append(nth(n), nth(n/2)...)
				err := c.Announce(now, session, twice, []uint32{uint32(session), 100})
				incidents, advanceErr := c.Advance(now)
				if err := errors.Join(err, advanceErr); err != nil {
					t.Error(err)
				}
				collect(incidents)
				if n%100 == 0 {
					incidents, err = c.Flush()
					if err != nil {
						t.Error(err)
					}
					collect(incidents)
				}
			}
		}()
	}
	group.Wait()
	collect(flush(t, c))

	for _, counts := range seen {
		same(t, len(counts), routes)
		for _, count := range counts {
			same(t, count, 1)
		}
	}
}
