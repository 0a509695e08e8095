// All that more than one file of tests uses.

package churn

import (
	"errors"
	"flag"
	"net/netip"
	"reflect"
	"testing"
	"time"
)

var tableSize = flag.Int("blocks", 10_000, "how many blocks a large session has, in the tests of storms, sessions, resets and outages")

func check(t testing.TB, err error) {
	t.Helper()
	if err != nil {
		t.Fatal(err)
	}
}

func same(t testing.TB, got, want any) {
	t.Helper()
	if !reflect.DeepEqual(got, want) {
		t.Fatalf("got  %+v\nwant %+v", got, want)
	}
}

func fails(t testing.TB, err, want error) {
	t.Helper()
	if !errors.Is(err, want) {
		t.Fatalf("got %v, want %v", err, want)
	}
}

func second(n int) time.Time { return time.Unix(1_800_000_000+int64(n), 0).UTC() }

func blocks(texts ...string) (out []netip.Prefix) {
	for _, text := range texts {
		out = append(out, netip.MustParsePrefix(text))
	}
	return out
}

// nth returns the nth block of 256 addresses.
func nth(n int) []netip.Prefix {
	return []netip.Prefix{netip.PrefixFrom(netip.AddrFrom4([4]byte{byte(n >> 16), byte(n >> 8), byte(n)}), 24)}
}

// table returns that many blocks, in order of address.
func table(size int) (all []netip.Prefix) {
	for n := range size {
		all = append(all, nth(n)...)
	}
	return all
}

// A made-up internet. A path goes from a member through a carrier and a regional network to the
// block's owner. Each regional network hangs off one carrier, and each owner has five blocks.
const members, carriers, regions = 8, 4, 10

func usualPath(member, n int) []uint32 {
	owner := n / 5
	region := owner % regions
	return []uint32{uint32(1 + member), uint32(100 + region%carriers), uint32(200 + region), uint32(1000 + owner)}
}

// longestPath has 1,000 entries, of which all but that many networks are padding.
func longestPath(networks int) []uint32 {
	path := make([]uint32, 1000)
	for i := range path {
		path[i] = uint32(i * networks / len(path))
	}
	return path
}

func open(t testing.TB) *Condenser {
	c, err := New(DefaultSettings())
	check(t, err)
	t.Cleanup(c.Close)
	return c
}

// load gives member 0 a settled table of -blocks routes.
func load(t testing.TB) *Condenser {
	c := open(t)
	for n := range *tableSize {
		check(t, c.Announce(second(0), 0, nth(n), usualPath(0, n)))
	}
	flush(t, c)
	return c
}

func advance(t testing.TB, c *Condenser, now time.Time) []Incident {
	t.Helper()
	incidents, err := c.Advance(now)
	check(t, err)
	return incidents
}

func flush(t testing.TB, c *Condenser) []Incident {
	t.Helper()
	incidents, err := c.Flush()
	check(t, err)
	return incidents
}
