// A link that fails in a large, noisy internet.

package churn

import (
	"cmp"
	"math/rand/v2"
	"net/netip"
	"slices"
	"testing"
	"time"
)

type update struct {
	after     time.Duration
	member, n int
	path      []uint32 // nil withdraws
}

// The link from carrier 100 to region 200 fails. Each of its routes tries three stale paths, and
// then half of the owners are cut off. All along, other routes move to other carriers at random.
func storm(size int) (feed []update, hit int, cutOff map[netip.Prefix]bool) {
	rng := rand.New(rand.NewPCG(1, 2))
	between := func(low, high time.Duration) time.Duration { return low + time.Duration(rng.Int64N(int64(high-low))) }
	cutOff = map[netip.Prefix]bool{}
	for member := range members {
		for n := range size {
			path := usualPath(member, n)
			if path[2] != 200 {
				if rng.IntN(200) == 0 {
					path[1] = uint32(110 + rng.IntN(50))
					feed = append(feed, update{between(0, 10*time.Minute), member, n, path})
				}
				continue
			}

			hit++
			at := 5 * time.Minute
			for try := range uint32(3) {
				at += between(time.Second, 12*time.Second)
				feed = append(feed, update{at, member, n, slices.Insert(slices.Clone(path), 1, 50+try)})
			}
			last := []uint32{path[0], 101, 201, path[3]}
			if n/5/regions%2 == 0 {
				last, cutOff[nth(n)[0]] = nil, true
			}
			feed = append(feed, update{at + between(time.Second, 12*time.Second), member, n, last})
		}
	}
	slices.SortFunc(feed, func(a, b update) int { return cmp.Compare(a.after, b.after) })
	return feed, hit, cutOff
}

func TestAStormAmidNoiseIsOneIncident(t *testing.T) {
	c, size, began := open(t), *tableSize, time.Now()
	for member := range members {
		for n := range size {
			check(t, c.Announce(second(0), uint64(member), nth(n), usualPath(member, n)))
		}
	}
	t.Logf("pushed %d routes in %v", members*size, time.Since(began))
	loading := len(flush(t, c))
	t.Logf("loaded them as %d incidents in %v, keeping %d MB", loading, time.Since(began), c.state.heap.size>>20)

	feed, hit, cutOff := storm(size)
	began = time.Now()
	var incidents []Incident
	var longest time.Duration
	next := feed
	for now := second(0); now.Before(second(15 * 60)); now = now.Add(time.Second) {
		for ; len(next) > 0 && !second(0).Add(next[0].after).After(now); next = next[1:] {
			u := next[0]
			if at := second(0).Add(u.after); u.path == nil {
				check(t, c.Withdraw(at, uint64(u.member), nth(u.n)))
			} else {
				check(t, c.Announce(at, uint64(u.member), nth(u.n), u.path))
			}
		}
		asked := time.Now()
		finished := advance(t, c, now)
		longest = max(longest, time.Since(asked))
		incidents = append(incidents, finished...)
	}
	t.Logf("folded %d updates into %d incidents in %v, and the longest Advance took %v",
		len(feed), len(incidents), time.Since(began), longest)

	changes := 0
	for _, incident := range incidents {
		changes += len(incident.Changes)
	}
	same(t, changes, len(feed)-3*hit)

	outage := slices.MaxFunc(incidents, func(a, b Incident) int { return len(a.Changes) - len(b.Changes) })
	same(t, len(outage.Changes), hit)
	same(t, outage.Candidates, []Candidate{{Kind: LinkLost, Link: Link{100, 200}}})
	same(t, len(outage.Unreachable), len(cutOff))
	for _, block := range outage.Unreachable {
		same(t, cutOff[block], true)
	}
}
