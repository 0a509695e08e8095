// The list of outages.

package churn

import (
	"errors"
	"slices"
	"sync"
	"testing"
	"time"
)

func outages(t testing.TB, c *Condenser) []Outage {
	t.Helper()
	list, err := c.Outages()
	check(t, err)
	return list
}

func TestOutagesArriveWholeAndInOrder(t *testing.T) {
	c := open(t)
	ordered := blocks("9.0.0.0/8", "10.0.0.0/8", "10.0.0.0/16", "::/0", "::ffff:1.0.0.0/104", "2001:db8::1:0/112")
	check(t, c.Announce(second(0), 1, ordered, []uint32{1, 2}))
	flush(t, c)
	same(t, outages(t, c), []Outage{})

	// Each is withdrawn a window and a microsecond after the next, so each has its own incident.
	at, want := second(0), make([]Outage, len(ordered))
	for i, block := range slices.Backward(ordered) {
		check(t, c.Withdraw(at, 1, ordered[i:i+1]))
		want[i] = Outage{block, at.Add(130 * time.Second)}
		at = at.Add(time.Minute + time.Microsecond)
	}
	flush(t, c)
	held := c.state.heap.size
	same(t, outages(t, c), want)
	same(t, c.state.heap.size, held)
}

// The list is short beside a large table, both before that table is lost and once it's sent again.
func TestALargeSessionsOutageComesAndGoes(t *testing.T) {
	c, size, lost := load(t), *tableSize, blocks("2001:db8::/32")
	ask := func() []Outage {
		began := time.Now()
		list := outages(t, c)
		t.Logf("a list of %d took %v", len(list), time.Since(began))
		return list
	}
	check(t, c.Announce(second(0), 1, lost, []uint32{1, 2}))
	check(t, c.Withdraw(second(1000), 1, lost))
	flush(t, c)
	short := []Outage{{lost[0], second(1130)}}
	same(t, ask(), short)

	check(t, c.Down(second(2000), 0))
	flush(t, c)
	var long []Outage
	for n := range size {
		long = append(long, Outage{nth(n)[0], second(2130)})
	}
	same(t, ask(), append(long, short...))

	check(t, c.Up(second(3000), 0))
	for n := range size {
		check(t, c.Announce(second(3000), 0, nth(n), usualPath(0, n)))
	}
	same(t, ask(), short)
	flush(t, c)
	same(t, ask(), short)
}

// Each session loses its own blocks one at a time, and finds just those of its own on the list.
func TestSessionsCanAskWhileOthersPush(t *testing.T) {
	const sessions, routes = 8, 50
	c := open(t)
	var group sync.WaitGroup
	for session := range sessions {
		group.Add(1)
		go func() {
			defer group.Done()
			for n := range routes {
				block := nth(session<<16 + n)
				announceErr := c.Announce(second(0), uint64(session), block, []uint32{1, 2})
				_, settleErr := c.Flush()
				withdrawErr := c.Withdraw(second(0), uint64(session), block)
				_, flushErr := c.Flush()
				list, err := c.Outages()
				own := slices.DeleteFunc(list, func(o Outage) bool { return int(o.Block.Addr().As4()[0]) != session })
				err = errors.Join(announceErr, settleErr, withdrawErr, flushErr, err)
				if err != nil || len(own) != n+1 || own[n] != (Outage{block[0], second(130)}) {
					t.Errorf("session %d got %v and %v", session, err, own)
				}
			}
		}()
	}
	group.Wait()
	same(t, len(outages(t, c)), sessions*routes)
}
