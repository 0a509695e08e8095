// Paths that are empty, reused, at the limits or over them.

package churn

import (
	"math/rand/v2"
	"slices"
	"testing"
	"time"
)

func TestAnEmptyPathIsNotAWithdrawal(t *testing.T) {
	c := open(t)
	check(t, c.Announce(second(0), 1, nil, nil))
	check(t, c.Announce(second(0), 1, nth(0), nil))
	change := flush(t, c)[0].Changes[0]
	same(t, [][]uint32{change.Before, change.After}, [][]uint32{nil, {}})
}

func TestTheCallerMayReuseItsPath(t *testing.T) {
	c, path := open(t), []uint32{7}
	check(t, c.Announce(second(0), 1, nth(0), path))
	path[0] = 8
	same(t, flush(t, c)[0].Candidates, []Candidate{{Kind: NetworkChanged, Network: 7}})
}

func TestTheLongestPaths(t *testing.T) {
	c, path := open(t), longestPath(255)
	for n := range 20 {
		check(t, c.Announce(second(0), 1, nth(n), path))
	}
	incidents := flush(t, c)
	same(t, []int{len(incidents), len(incidents[0].Candidates)}, []int{1, 254})
	same(t, incidents[0].Changes[0].After, path)
}

// Grouping takes time in the square of a path's networks, and each route takes memory by its
// entries. The twin never hears of the long paths.
func TestLongPathsLeaveNoTraceAndTheRestAreKept(t *testing.T) {
	c, twin, rng := open(t), open(t), rand.New(rand.NewPCG(1, 2))
	for step := range 300 {
		// Paths may loop through a few networks, and any network may be padded.
		networks := []int{rng.IntN(5), 254, 255, 256, 257 + rng.IntN(1000)}[rng.IntN(5)]
		variety, padding := []int{2, 3, 5000}[rng.IntN(3)], 1+rng.IntN(4)
		var path []uint32
		for n := range networks {
			path = append(path, slices.Repeat([]uint32{uint32(n % variety)}, 1+rng.IntN(padding))...)
		}
		if entries := []int{0, 0, 999, 1000, 1001, rng.IntN(16_000)}[rng.IntN(6)]; networks > 0 && entries > len(path) {
			at := rng.IntN(len(path))
			path = slices.Insert(path, at, slices.Repeat(path[at:at+1], entries-len(path))...)
		}

		at, session, targets := second(20*step), uint64(rng.IntN(2)), nth(rng.IntN(3))[:min(1, rng.IntN(10))]
		if networks > 255 || len(path) > 1000 {
			fails(t, c.Announce(at.Add(time.Hour), session, targets, path), ErrPathTooLong)
		} else {
			check(t, c.Announce(at, session, targets, path))
			check(t, twin.Announce(at, session, targets, path))
		}
	}
	same(t, flush(t, c), flush(t, twin))
}
