package churn

import (
	"errors"
	"math/rand/v2"
	"net/netip"
	"slices"
	"sync"
	"testing"
	"time"
)

func fails(t *testing.T, err, want error) {
	t.Helper()
	if !errors.Is(err, want) {
		t.Fatalf("got %v, want %v", err, want)
	}
}

// nth returns the nth block of 256 addresses.
func nth(n int) []netip.Prefix {
	return []netip.Prefix{netip.PrefixFrom(netip.AddrFrom4([4]byte{byte(n >> 16), byte(n >> 8), byte(n)}), 24)}
}

func TestOddBlocksComeBackAsTheyWent(t *testing.T) {
	c := open(t)
	odd := blocks("0.0.0.0/0", "::/0", "255.255.255.255/32", "10.0.0.0/8", "::ffff:10.0.0.0/104", "::ffff:0:0/96")
	check(t, c.Announce(second(0), 1, odd, []uint32{1, 2}))
	flush(t, c)
	check(t, c.Withdraw(second(0), 1, odd))
	same(t, flush(t, c)[0].Unreachable, odd)
}

func TestBitsAfterABlocksLengthAreIgnored(t *testing.T) {
	c := open(t)
	check(t, c.Announce(second(0), 1, blocks("10.0.0.0/8"), []uint32{1, 2}))
	flush(t, c)
	check(t, c.Announce(second(0), 1, blocks("10.1.2.3/8"), []uint32{1, 2}))
	same(t, flush(t, c), []Incident{})
}

func TestAnEmptyPathIsNotAWithdrawal(t *testing.T) {
	c := open(t)
	check(t, c.Announce(second(0), 1, nil, nil))
	check(t, c.Announce(second(0), 1, nth(0), nil))
	change := flush(t, c)[0].Changes[0]
	same(t, [][]uint32{change.Before, change.After}, [][]uint32{nil, {}})
}

func TestTheCallerMayReuseItsPath(t *testing.T) {
	c, path := open(t), []uint32{7}
	check(t, c.Announce(second(0), 1, nth(0), path))
	path[0] = 8
	same(t, flush(t, c)[0].Candidates, []Candidate{{Kind: NetworkChanged, Network: 7}})
}

func TestBadArgumentsChangeNothing(t *testing.T) {
	_, err := New(Settings{})
	fails(t, err, ErrBadSettings)

	c := open(t)
	check(t, c.Announce(second(0), 1, nth(0), []uint32{1, 2}))
	fails(t, c.Withdraw(second(0), 1, append(nth(0), netip.Prefix{})), ErrBadBlock)
	fails(t, c.Announce(time.Unix(1<<62, 0), 1, nth(0), nil), ErrBadTime)
	_, err = c.Advance(time.Unix(-1<<50, 0))
	fails(t, err, ErrBadTime)
	_, err = c.Advance(second(-71))
	fails(t, err, ErrClockAhead)
	same(t, flush(t, c)[0].Candidates, []Candidate{{Kind: LinkGained, Link: Link{1, 2}}})
}

// Grouping takes time in the square of a path's networks, and each route takes memory by its
// entries. The twin never hears of the long paths.
func TestLongPathsLeaveNoTraceAndTheRestAreKept(t *testing.T) {
	c, twin, rng := open(t), open(t), rand.New(rand.NewPCG(1, 2))
	for step := range 300 {
		// Paths may loop through a few networks, and any network may be padded.
		networks := []int{rng.IntN(5), 254, 255, 256, 257 + rng.IntN(1000)}[rng.IntN(5)]
		variety, padding := []int{2, 3, 5000}[rng.IntN(3)], 1+rng.IntN(4)
		var path []uint32
		for n := range networks {
			path = append(path, slices.Repeat([]uint32{uint32(n % variety)}, 1+rng.IntN(padding))...)
		}
		if entries := []int{0, 0, 999, 1000, 1001, rng.IntN(16_000)}[rng.IntN(6)]; networks > 0 && entries > len(path) {
			at := rng.IntN(len(path))
			path = slices.Insert(path, at, slices.Repeat(path[at:at+1], entries-len(path))...)
		}

		at, session, targets := second(20*step), uint64(rng.IntN(2)), nth(rng.IntN(3))[:min(1, rng.IntN(10))]
		if networks > 255 || len(path) > 1000 {
			fails(t, c.Announce(at.Add(time.Hour), session, targets, path), ErrPathTooLong)
		} else {
			check(t, c.Announce(at, session, targets, path))
			check(t, twin.Announce(at, session, targets, path))
		}
	}
	same(t, flush(t, c), flush(t, twin))
}

func TestTheFirstAndLastTimesAreAccepted(t *testing.T) {
	c := open(t)
	check(t, c.Announce(time.Unix(-maxSeconds, 0), 1, nth(0), nil))
	check(t, c.Announce(time.Unix(maxSeconds, -1), 1, nth(1), nil))
	same(t, len(flush(t, c)), 2)
}

func TestAClosedCondenserSaysSo(t *testing.T) {
	c := open(t)
	c.Close()
	fails(t, c.Announce(second(0), 1, nth(0), nil), ErrClosed)
	fails(t, c.Withdraw(second(0), 1, nth(0)), ErrClosed)
	_, err := c.Advance(second(0))
	fails(t, err, ErrClosed)
	_, err = c.Flush()
	fails(t, err, ErrClosed)
	_, err = c.Outages()
	fails(t, err, ErrClosed)
}

func TestRunningOutOfMemoryEndsOnlyTheCondenser(t *testing.T) {
	c := open(t)
	c.state.heap.limit = 1 << 20
	var err error
	for n := 0; err == nil && n < 1<<20; n++ {
		err = c.Announce(second(0), 1, nth(n), []uint32{1, 2})
	}
	fails(t, err, ErrAborted)
	fails(t, c.Withdraw(second(0), 1, nth(0)), ErrClosed)
}

func TestSessionsCanPushWhileOthersCollect(t *testing.T) {
	const sessions, routes = 8, 2000
	c := open(t)
	var mutex sync.Mutex
	seen := map[uint64]map[netip.Prefix]int{}
	collect := func(incidents []Incident) {
		mutex.Lock()
		defer mutex.Unlock()
		for _, incident := range incidents {
			for _, change := range incident.Changes {
				seen[change.Session][change.Block]++
			}
		}
	}
	for session := range uint64(sessions) {
		seen[session] = map[netip.Prefix]int{}
	}

	var group sync.WaitGroup
	for session := range uint64(sessions) {
		group.Add(1)
		go func() {
			defer group.Done()
			for n := range routes {
				// Half the routes are announced again later. No session gets a quiet time ahead of another.
				now := second(0).Add(time.Duration(n) * 30 * time.Millisecond)
				twice := append(nth(n), nth(n/2)...)
				err := c.Announce(now, session, twice, []uint32{uint32(session), 100})
				incidents, advanceErr := c.Advance(now)
				if err := errors.Join(err, advanceErr); err != nil {
					t.Error(err)
				}
				collect(incidents)
				if n%100 == 0 {
					incidents, err = c.Flush()
					if err != nil {
						t.Error(err)
					}
					collect(incidents)
				}
			}
		}()
	}
	group.Wait()
	collect(flush(t, c))

	for _, counts := range seen {
		same(t, len(counts), routes)
		for _, count := range counts {
			same(t, count, 1)
		}
	}
}
