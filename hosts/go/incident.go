package churn

import (
	"fmt"
	"net/netip"
	"time"
)

// An Incident is a group of changes that settled together and share a cause, a group of flaps, or
// just a list of blocks that have become unreachable.
type Incident struct {
	// In the order they settled. There are none if the incident only has flaps or unreachable blocks.
	Changes []Change
	// What could have caused every one of the changes, with the likeliest first. If they're a
	// session's own, that's the session.
	Candidates []Candidate
	// Blocks to which no session has a route. A session has one if it has a settled path, or its last
	// word on the block was an announcement. If the incident has changes, these are among their
	// blocks. If it has none, earlier incidents left them out for routes that were being tried, and
	// one call has now withdrawn the last of those.
	Unreachable []netip.Prefix
	// In the order that their waits ran out. An incident that has flaps has nothing else.
	Flaps []Flap
}

// A Change is a route that settled on something other than what it had.
type Change struct {
	Session uint64
	Block   netip.Prefix
	// A nil path means no route. An empty path that was announced isn't nil.
	Before, After []uint32
	// The times of the first and the last of the updates that led here, and how many there were.
	Began, Ended time.Time
	Updates      int
	// The route never went quiet, so After is just where it stood when MaxWait ran out.
	IsFlapping bool
}

// A Flap is a route that never went quiet, and was just as it had been when MaxWait ran out.
type Flap struct {
	Session uint64
	Block   netip.Prefix
	// The path that it began and ended on, or nil for no route.
	Path []uint32
	// The times of the first and the last of its updates, and how many there were.
	Began, Ended time.Time
	Updates      int
}

// An Outage is a block that's still unreachable.
type Outage struct {
	Block netip.Prefix
	// When the incident that put it on the list finished.
	Since time.Time
}

// A Candidate is a cause that fits every change of an incident.
type Candidate struct {
	Kind    Kind
	Link    Link   // for LinkLost and LinkGained
	Network uint32 // for NetworkChanged
	Session uint64 // for SessionWentDown and SessionCameUp
	// How many settled routes outside the incident use the link. The fewer there are, the likelier
	// it is that the whole link went down or came up.
	OtherRoutes int
}

// A Link joins two networks that are neighbors on a path, in either order.
type Link struct{ Low, High uint32 }

// Kind says what a Candidate names.
type Kind int

const (
	// The link is suspected of failing: every route used it before, and has settled without it.
	// A route may have announced it again since, and be waiting to settle.
	LinkLost Kind = iota + 1
	// The link may have come up: every route uses it now, and didn't before.
	LinkGained
	// No link was lost or gained, but every path names the network more or fewer times.
	NetworkChanged
	// Every route was last withdrawn by the session's Down or Up, and settled before the session
	// completed another table.
	SessionWentDown
	// Every route had no path, and was last announced while the session was loading.
	SessionCameUp
)

func (c Candidate) String() string {
	switch c.Kind {
	case NetworkChanged:
		return fmt.Sprintf("AS%d changed its paths", c.Network)
	case SessionWentDown:
		return fmt.Sprintf("session %d went down", c.Session)
	case SessionCameUp:
		return fmt.Sprintf("session %d came up", c.Session)
	}
	verb := "lost"
	if c.Kind == LinkGained {
		verb = "gained"
	}
	return fmt.Sprintf("%s AS%d-AS%d (other routes on it: %d)", verb, c.Link.Low, c.Link.High, c.OtherRoutes)
}
