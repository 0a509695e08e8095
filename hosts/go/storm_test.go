package churn

import (
	"cmp"
	"flag"
	"math/bits"
	"math/rand/v2"
	"net/netip"
	"slices"
	"testing"
	"time"
)

var tableSize = flag.Int("blocks", 10_000, "how many blocks each session of the storm test has")

// A made-up internet. A path goes from a member through a carrier and a regional network to the
// block's owner. Each regional network hangs off one carrier, and each owner has five blocks.
const members, carriers, regions = 8, 4, 10

func usualPath(member, n int) []uint32 {
	owner := n / 5
	region := owner % regions
	return []uint32{uint32(1 + member), uint32(100 + region%carriers), uint32(200 + region), uint32(1000 + owner)}
}

type update struct {
	after     time.Duration
	member, n int
	path      []uint32 // nil withdraws
}

// The link from carrier 100 to region 200 fails. Each of its routes tries three stale paths, and
// then half of the owners are cut off. All along, other routes move to other carriers at random.
func storm(size int) (feed []update, hit int, cutOff map[netip.Prefix]bool) {
	rng := rand.New(rand.NewPCG(1, 2))
	between := func(low, high time.Duration) time.Duration { return low + time.Duration(rng.Int64N(int64(high-low))) }
	cutOff = map[netip.Prefix]bool{}
	for member := range members {
		for n := range size {
			path := usualPath(member, n)
			if path[2] != 200 {
				if rng.IntN(200) == 0 {
					path[1] = uint32(110 + rng.IntN(50))
					feed = append(feed, update{between(0, 10*time.Minute), member, n, path})
				}
				continue
			}

			hit++
			at := 5 * time.Minute
			for try := range uint32(3) {
				at += between(time.Second, 12*time.Second)
				feed = append(feed, update{at, member, n, slices.Insert(slices.Clone(path), 1, 50+try)})
			}
			last := []uint32{path[0], 101, 201, path[3]}
			if n/5/regions%2 == 0 {
				last, cutOff[nth(n)[0]] = nil, true
			}
			feed = append(feed, update{at + between(time.Second, 12*time.Second), member, n, last})
		}
	}
	slices.SortFunc(feed, func(a, b update) int { return cmp.Compare(a.after, b.after) })
	return feed, hit, cutOff
}

func TestAStormAmidNoiseIsOneIncident(t *testing.T) {
	c, size, began := open(t), *tableSize, time.Now()
	for member := range members {
		for n := range size {
			check(t, c.Announce(second(0), uint64(member), nth(n), usualPath(member, n)))
		}
	}
	t.Logf("pushed %d routes in %v", members*size, time.Since(began))
	loading := len(flush(t, c))
	t.Logf("loaded them as %d incidents in %v, keeping %d MB", loading, time.Since(began), c.state.heap.size>>20)

	feed, hit, cutOff := storm(size)
	began = time.Now()
	var incidents []Incident
	var longest time.Duration
	next := feed
	for now := second(0); now.Before(second(15 * 60)); now = now.Add(time.Second) {
		for ; len(next) > 0 && !second(0).Add(next[0].after).After(now); next = next[1:] {
			u := next[0]
			if at := second(0).Add(u.after); u.path == nil {
				check(t, c.Withdraw(at, uint64(u.member), nth(u.n)))
			} else {
				check(t, c.Announce(at, uint64(u.member), nth(u.n), u.path))
			}
		}
		asked := time.Now()
		finished, err := c.Advance(now)
		check(t, err)
		longest = max(longest, time.Since(asked))
		incidents = append(incidents, finished...)
	}
	t.Logf("folded %d updates into %d incidents in %v, and the longest Advance took %v",
		len(feed), len(incidents), time.Since(began), longest)

	changes := 0
	for _, incident := range incidents {
		changes += len(incident.Changes)
	}
	same(t, changes, len(feed)-3*hit)

	outage := slices.MaxFunc(incidents, func(a, b Incident) int { return len(a.Changes) - len(b.Changes) })
	same(t, len(outage.Changes), hit)
	same(t, outage.Candidates, []Candidate{{Kind: LinkLost, Link: Link{100, 200}}})
	same(t, len(outage.Unreachable), len(cutOff))
	for _, block := range outage.Unreachable {
		same(t, cutOff[block], true)
	}
}

// longestPath has 1,000 entries, of which all but that many networks are padding.
func longestPath(networks int) []uint32 {
	path := make([]uint32, 1000)
	for i := range path {
		path[i] = uint32(i * networks / len(path))
	}
	return path
}

func TestTheLongestPaths(t *testing.T) {
	c, path := open(t), longestPath(255)
	for n := range 20 {
		check(t, c.Announce(second(0), 1, nth(n), path))
	}
	incidents := flush(t, c)
	same(t, []int{len(incidents), len(incidents[0].Candidates)}, []int{1, 254})
	same(t, incidents[0].Changes[0].After, path)
}

// These are README.md's figures. One extended BGP message holds about this many blocks.
func TestWhatARouteCostsOnTheLongestPath(t *testing.T) {
	const routes = 15_000
	c, path := open(t), longestPath(3)
	costs := func(most int) {
		t.Helper()
		if each := int(c.state.heap.size) / routes; each > most {
			t.Fatalf("each route takes %d bytes, which is over %d", each, most)
		}
	}
	check(t, c.Announce(second(0), 1, table(routes), path))
	flush(t, c)
	costs(4_500)

	path[0] = 9
	check(t, c.Announce(second(0), 1, table(routes), path))
	costs(9_000)
	_, err := c.Advance(second(100))
	check(t, err)
	costs(13_500)
}

// The list of outages doubles its room as it fills, and takes 56 bytes for each place.
func roomForOutages(n int) uint64 { return 56 << bits.Len(uint(n-1)) }

// Each round's blocks are gone for good, so they stay as outages. Nothing else of them may stay.
func TestMemoryIsReusedAndAFlushGivesSomeBack(t *testing.T) {
	const routes = 20_000
	c := open(t)
	var resting []uint64
	for round := range 4 {
		for n := round * routes; n < (round+1)*routes; n++ {
			check(t, c.Announce(second(0), 1, nth(n), usualPath(1, n)))
		}
		busy := uint64(c.state.heap.size)
		flush(t, c)
		for n := round * routes; n < (round+1)*routes; n++ {
			check(t, c.Withdraw(second(0), 1, nth(n)))
		}
		flush(t, c)
		kept := uint64(c.state.heap.size)
		resting = append(resting, kept-roomForOutages((round+1)*routes))
		if round > 0 && (resting[round] != resting[0] || kept >= busy) {
			t.Fatalf("held %d bytes in the burst and %d after it, and %v between rounds apart from outages", busy, kept, resting)
		}
	}
}
