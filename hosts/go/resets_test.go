// What it costs when a session keeps resetting.

package churn

import (
	"testing"
	"time"
)

// What a session does after each of its ups.
type habit struct{ resends, completes bool }

type cost struct {
	longestAdvance time.Duration
	mostBytes      uint64
}

// reset takes a session of -blocks routes down every 30 s, that many times, and up 5 s after each.
// It advances every second, and returns the incidents by the second at which they finished.
func reset(t *testing.T, times int, session habit) (map[int][]Incident, cost) {
	c, err := New(Settings{Quiet: 10 * time.Second, MaxWait: time.Hour, Window: 10 * time.Second})
	check(t, err)
	defer c.Close()
	all, path := table(*tableSize), []uint32{1, 2, 3}
	check(t, c.Announce(second(0), 1, all, path))
	flush(t, c)

	finished, spent, began := map[int][]Incident{}, cost{}, time.Now()
	for now := range 3700 {
		switch {
		case now >= 30*times:
		case now%30 == 0:
			check(t, c.Down(second(now), 1))
		case now%30 == 5:
			check(t, c.Up(second(now), 1))
		case now%30 == 16 && session.resends:
			check(t, c.Announce(second(now), 1, all, path))
		case now%30 == 17 && session.completes:
			check(t, c.Complete(second(now), 1))
		}
		asked := time.Now()
		incidents := advance(t, c, second(now))
		spent = cost{max(spent.longestAdvance, time.Since(asked)), max(spent.mostBytes, uint64(c.state.heap.size))}
		if len(incidents) > 0 {
			finished[now] = incidents
		}
	}
	t.Logf("%+v, %d times: %v in all, %v for the longest Advance, and %d MB in the library",
		session, times, time.Since(began), spent.longestAdvance, spent.mostBytes>>20)
	return finished, spent
}

// Times are too noisy to compare here, so the library's own tests count its steps.
func resetOnceAndOften(t *testing.T, session habit) (once, often map[int][]Incident) {
	once, first := reset(t, 1, session)
	often, all := reset(t, 120, session)
	if all.mostBytes > first.mostBytes*11/10 {
		t.Fatalf("one reset took %d bytes, and 120 took %d", first.mostBytes, all.mostBytes)
	}
	return once, often
}

func TestResetsThatSendNoRouteCostWhatOneDoes(t *testing.T) {
	once, often := resetOnceAndOften(t, habit{})
	same(t, []int{len(often), len(often[3610])}, []int{1, 1})
	incident := often[3610][0]
	same(t, len(incident.Changes), *tableSize)
	same(t, incident.Candidates[0], Candidate{Kind: SessionWentDown, Session: 1})
	same(t, incident.Unreachable, table(*tableSize))
	same(t, often, once)
}

func TestResetsThatResendTheTableCostWhatOneDoes(t *testing.T) {
	for _, completes := range []bool{false, true} {
		_, often := resetOnceAndOften(t, habit{resends: true, completes: completes})
		same(t, len(often), 0)
	}
}
