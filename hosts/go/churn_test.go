package churn

import (
	"net/netip"
	"reflect"
	"testing"
	"time"
)

func second(n int) time.Time { return time.Unix(1_800_000_000+int64(n), 0).UTC() }

func blocks(texts ...string) (out []netip.Prefix) {
	for _, text := range texts {
		out = append(out, netip.MustParsePrefix(text))
	}
	return out
}

func check(t testing.TB, err error) {
	t.Helper()
	if err != nil {
		t.Fatal(err)
	}
}

func same(t testing.TB, got, want any) {
	t.Helper()
	if !reflect.DeepEqual(got, want) {
		t.Fatalf("got  %+v\nwant %+v", got, want)
	}
}

func open(t testing.TB) *Condenser {
	c, err := New(DefaultSettings())
	check(t, err)
	t.Cleanup(c.Close)
	return c
}

func flush(t testing.TB, c *Condenser) []Incident {
	t.Helper()
	incidents, err := c.Flush()
	check(t, err)
	return incidents
}

func TestAnIncidentArrivesWhole(t *testing.T) {
	c, both := open(t), blocks("192.0.2.0/24", "2001:db8::1:0/112")
	const session, far = 1<<63 + 5, 4_200_000_000
	check(t, c.Announce(second(0), session, both, []uint32{1, 2, far}))
	flush(t, c)

	check(t, c.Announce(second(1), session, both, []uint32{1, 3, far}))
	check(t, c.Withdraw(second(2), session, both[1:]))
	incidents, err := c.Advance(second(130))
	check(t, err)
	same(t, incidents, []Incident{})

	incidents, err = c.Advance(second(131))
	check(t, err)
	same(t, incidents, []Incident{{
		Changes: []Change{
			{session, both[0], []uint32{1, 2, far}, []uint32{1, 3, far}, second(1), second(1), 1, false},
			{session, both[1], []uint32{1, 2, far}, nil, second(1), second(2), 2, false},
		},
		Candidates:  []Candidate{{Kind: LinkLost, Link: Link{1, 2}}, {Kind: LinkLost, Link: Link{2, far}}},
		Unreachable: both[1:],
	}})
}
