// How much memory the library keeps, and what happens when it runs out.

package churn

import (
	"math/bits"
	"testing"
)

// These are README.md's figures. One extended BGP message holds about this many blocks.
func TestWhatARouteCostsOnTheLongestPath(t *testing.T) {
	const routes = 15_000
	c, path := open(t), longestPath(3)
	costs := func(most int) {
		t.Helper()
		if each := int(c.state.heap.size) / routes; each > most {
			t.Fatalf("each route takes %d bytes, which is over %d", each, most)
		}
	}
	check(t, c.Announce(second(0), 1, table(routes), path))
	flush(t, c)
	costs(4_500)

	path[0] = 9
	check(t, c.Announce(second(0), 1, table(routes), path))
	costs(9_000)
	advance(t, c, second(100))
	costs(13_500)
}

// The list of outages doubles its room as it fills, and takes 56 bytes for each place.
func roomForOutages(n int) uint64 { return 56 << bits.Len(uint(n-1)) }

// Each round's blocks are gone for good, so they stay as outages. Nothing else of them may stay.
func TestMemoryIsReusedAndAFlushGivesSomeBack(t *testing.T) {
	const routes = 20_000
	c := open(t)
	var resting []uint64
	for round := range 4 {
		for n := round * routes; n < (round+1)*routes; n++ {
			check(t, c.Announce(second(0), 1, nth(n), usualPath(1, n)))
		}
		busy := uint64(c.state.heap.size)
		flush(t, c)
		for n := round * routes; n < (round+1)*routes; n++ {
			check(t, c.Withdraw(second(0), 1, nth(n)))
		}
		flush(t, c)
		kept := uint64(c.state.heap.size)
		resting = append(resting, kept-roomForOutages((round+1)*routes))
		if round > 0 && (resting[round] != resting[0] || kept >= busy) {
			t.Fatalf("held %d bytes in the burst and %d after it, and %v between rounds apart from outages", busy, kept, resting)
		}
	}
}

func TestRunningOutOfMemoryEndsOnlyTheCondenser(t *testing.T) {
	c := open(t)
	c.state.heap.limit = 1 << 20
	var err error
	for n := 0; err == nil && n < 1<<20; n++ {
		err = c.Announce(second(0), 1, nth(n), []uint32{1, 2})
	}
	fails(t, err, ErrAborted)
	fails(t, c.Withdraw(second(0), 1, nth(0)), ErrClosed)
}
