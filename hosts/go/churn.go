// Package churn folds a torrent of route changes into a few incidents.
//
// Push each update with Announce or Withdraw, and call Advance every second or so to collect the
// incidents that have finished. Follow each session with Down, Up and Complete, which treat time as
// updates do. Outages says which blocks are still unreachable. All the logic is in the Stet library.
// This package only checks arguments, takes a lock and converts values.
package churn

/*
// cgo reads types by compiling a file in the temporary folder, where a quoted include would look
// first. A stray header there would give Go the wrong sizes, so the includes use angle brackets.
#cgo CFLAGS: -I${SRCDIR}/lib
#cgo LDFLAGS: ${SRCDIR}/lib/libchurn.a
#include <stdlib.h>
#include <churn.h>

// The library keeps pointers to its heap, so all this has to be in C's memory.
typedef struct {
  churn_Heap heap;
  churn_CondenserOrBadSettings made;
  churn_NothingOrPathTooLong announced;
  churn_IncidentListOrClockAhead advanced;
  churn_IncidentList flushed;
  churn_OutageList outages;
} state;
*/
import "C"

import (
	"embed"
	"errors"
	"fmt"
	"net/netip"
	"runtime"
	"sync"
	"time"
	"unsafe"
)

// Go only knows of the files in lib that are embedded. This makes its cache notice each new build,
// and "go mod vendor" copy them all. The linker leaves the unused copy out of the program.
//
//go:embed lib
var _ embed.FS

var (
	// These five change nothing, and the condenser can still be used.
	ErrBadSettings = errors.New("churn: settings need 1µs <= Window <= Quiet <= MaxWait")
	ErrBadBlock    = errors.New("churn: invalid address block")
	ErrBadTime     = errors.New("churn: time is over 18,000 years from 1970")
	ErrPathTooLong = errors.New("churn: path has more than 255 networks or 1,000 entries")
	ErrClockAhead  = errors.New("churn: an earlier call gave a much later time (Flush recovers)")

	ErrClosed = errors.New("churn: condenser is closed")
	// The library ran out of memory or met a bug. The condenser is closed, and its routes are lost.
	// If it's Go that runs out, as it may in copying a call's blocks or answer, the process ends.
	ErrAborted = errors.New("churn: call was aborted")
)

// Settings says how long to wait, to the microsecond. Start from DefaultSettings.
type Settings struct {
	Quiet   time.Duration // A route has settled once it has had no news for this long.
	MaxWait time.Duration // The longest that a route waits to settle, or that a session loads.
	Window  time.Duration // How long a settled change, or a flap, waits for others to join its incident.
}

// DefaultSettings suits the public internet.
func DefaultSettings() Settings {
	s := C.churn_default_settings()
	return Settings{goDuration(s.quiet), goDuration(s.max_wait), goDuration(s.window)}
}

// A Condenser may be used from any number of goroutines. It must be closed to free its memory.
type Condenser struct {
	mutex  sync.Mutex
	state  *C.state // nil once closed
	handle *C.churn_Condenser
}

// New returns a condenser that knows no routes.
func New(settings Settings) (*Condenser, error) {
	s := C.churn_Settings{
		quiet:    cDuration(settings.Quiet),
		max_wait: cDuration(settings.MaxWait),
		window:   cDuration(settings.Window),
	}
	state := (*C.state)(C.calloc(1, C.sizeof_state))
	if state == nil {
		return nil, fmt.Errorf("%w: out of memory", ErrAborted)
	}
	c := &Condenser{state: state, handle: as[C.churn_Condenser](&state.made.anon0)}
	err := c.call(func(heap *C.churn_Heap) error {
		return c.returned(C.churn_try_Condenser_new(heap, &s, &state.made))
	})
	if err != nil {
		return nil, err
	}
	if state.made.kind != C.churn_CondenserOrBadSettings_ok {
		c.free()
		return nil, ErrBadSettings
	}
	return c, nil
}

// Announce notes that a session now reaches each block by this path of AS numbers, nearest first.
// Neither slice is kept. As in BGP, a block's bits after its length are ignored.
//
// It gives ErrPathTooLong if the path has more than 1,000 entries, padding included, or more than
// 255 networks, where one that's repeated next to itself counts once. The session's old routes then
// stand, so withdraw those blocks instead.
func (c *Condenser) Announce(at time.Time, session uint64, blocks []netip.Prefix, path []uint32) error {
	checked, err := cBlocks(blocks)
	if err != nil {
		return err
	}
	return c.callAt(at, func(heap *C.churn_Heap, moment C.churn_Moment) error {
		result := &c.state.announced
		err := c.returned(C.churn_try_Condenser_announce(heap, c.handle, moment, C.uint64_t(session), cSlice(checked), cPath(path), result))
		if err == nil && result.kind != C.churn_NothingOrPathTooLong_ok {
			return ErrPathTooLong
		}
		return err
	})
}

// Withdraw notes that a session no longer reaches any of the blocks.
func (c *Condenser) Withdraw(at time.Time, session uint64, blocks []netip.Prefix) error {
	checked, err := cBlocks(blocks)
	if err != nil {
		return err
	}
	return c.callAt(at, func(heap *C.churn_Heap, moment C.churn_Moment) error {
		return c.returned(C.churn_try_Condenser_withdraw(heap, c.handle, moment, C.uint64_t(session), cSlice(checked)))
	})
}

// Down notes that a session has gone down. That withdraws each of its routes whose last word was an
// announcement: IPv4 first, then by address, then shortest first.
func (c *Condenser) Down(at time.Time, session uint64) error {
	return c.callAt(at, func(heap *C.churn_Heap, moment C.churn_Moment) error {
		return c.returned(C.churn_try_Condenser_down(heap, c.handle, moment, C.uint64_t(session)))
	})
}

// Up notes that a session has come up, so call it before you push the session's table. It does all
// that Down does, and the session is then loading until Complete or Down, or until MaxWait has
// passed. Meanwhile none of its routes settles by going quiet.
func (c *Condenser) Up(at time.Time, session uint64) error {
	return c.callAt(at, func(heap *C.churn_Heap, moment C.churn_Moment) error {
		return c.returned(C.churn_try_Condenser_up(heap, c.handle, moment, C.uint64_t(session)))
	})
}

// Complete notes that a session has sent its whole table, for every address family. If the session
// isn't loading, it only lets time pass.
func (c *Condenser) Complete(at time.Time, session uint64) error {
	return c.callAt(at, func(heap *C.churn_Heap, moment C.churn_Moment) error {
		return c.returned(C.churn_try_Condenser_complete(heap, c.handle, moment, C.uint64_t(session)))
	})
}

// Advance lets time pass until now, and returns the incidents that have finished since the last
// call. It gives ErrClockAhead if now is more than Quiet before a time that was given earlier. No
// other call notices that, so call it when replaying a recording too.
func (c *Condenser) Advance(now time.Time) (incidents []Incident, err error) {
	err = c.callAt(now, func(heap *C.churn_Heap, moment C.churn_Moment) (err error) {
		result := &c.state.advanced
		if err := c.returned(C.churn_try_Condenser_advance(heap, c.handle, moment, result)); err != nil {
			return err
		}
		if result.kind != C.churn_IncidentListOrClockAhead_ok {
			return fmt.Errorf("%w: %v", ErrClockAhead, goTime(as[C.churn_ClockAhead](&result.anon0).clock))
		}
		incidents, err = take(c, as[C.churn_IncidentList](&result.anon0), goIncidents, dropIncidents)
		return err
	})
	return incidents, err
}

// Flush returns all the incidents that would come if no more updates did, so it lets any loading
// run out. The routes are kept, and the clock starts afresh from the next call.
func (c *Condenser) Flush() (incidents []Incident, err error) {
	err = c.call(func(heap *C.churn_Heap) (err error) {
		result := &c.state.flushed
		if err := c.returned(C.churn_try_Condenser_flush(heap, c.handle, result)); err != nil {
			return err
		}
		incidents, err = take(c, result, goIncidents, dropIncidents)
		return err
	})
	return incidents, err
}

// Outages returns the blocks that are still unreachable: IPv4 first, then by address, then shortest
// first. A block joins them when an incident lists it, collected or not, and leaves when a later one
// has a change to it and doesn't list it. Meanwhile it's left out whenever some session has a route
// to it. Outages changes nothing and lets no time pass, so call Advance to bring it up to date.
func (c *Condenser) Outages() (outages []Outage, err error) {
	err = c.call(func(heap *C.churn_Heap) (err error) {
		result := &c.state.outages
		if err := c.returned(C.churn_try_Condenser_outages(heap, c.handle, result)); err != nil {
			return err
		}
		outages, err = take(c, result, goOutages, dropOutages)
		return err
	})
	return outages, err
}

// Close frees the condenser, with any changes that weren't flushed. Closing it again does nothing.
func (c *Condenser) Close() {
	c.mutex.Lock()
	defer c.mutex.Unlock()
	if c.state != nil {
		c.free()
	}
}

func cSlice(blocks []C.churn_Block) C.churn_BlockSlice {
	return C.churn_BlockSlice{data: unsafe.SliceData(blocks), size: C.size_t(len(blocks))}
}

func cPath(path []uint32) C.churn_U32Slice {
	return C.churn_U32Slice{data: (*C.uint32_t)(unsafe.SliceData(path)), size: C.size_t(len(path))}
}

// callAt checks a time, and then does what call does.
func (c *Condenser) callAt(at time.Time, f func(*C.churn_Heap, C.churn_Moment) error) error {
	moment, err := cMoment(at)
	if err != nil {
		return err
	}
	return c.call(func(heap *C.churn_Heap) error { return f(heap, moment) })
}

// call gives f the library to itself, unless the condenser is closed. The library's answers are in
// c.state, so f has to read them before it returns.
func (c *Condenser) call(f func(*C.churn_Heap) error) error {
	c.mutex.Lock()
	defer c.mutex.Unlock()
	if c.state == nil {
		return ErrClosed
	}

	// Why a call stopped belongs to the thread, so stay on one.
	runtime.LockOSThread()
	defer runtime.UnlockOSThread()
	return f(&c.state.heap)
}

// returned checks how one of the library's functions ended. If it was aborted, this closes the
// condenser, so its answer mustn't be read.
func (c *Condenser) returned(status C.churn_TryStatus) error {
	if status == C.churn_RETURNED {
		return nil
	}
	err := fmt.Errorf("%w: %s", ErrAborted, C.GoString(C.churn_stopped()))
	c.free()
	return err
}

// take copies one of the library's lists into Go's memory, and frees it.
func take[List, Item any](c *Condenser, list *List, toGo func(*List) []Item, drop func(*C.churn_Heap, *List) C.churn_TryStatus) ([]Item, error) {
	items := toGo(list)
	return items, c.returned(drop(&c.state.heap, list))
}

func dropIncidents(heap *C.churn_Heap, list *C.churn_IncidentList) C.churn_TryStatus {
	return C.churn_try_drop_IncidentList(heap, list)
}

func dropOutages(heap *C.churn_Heap, list *C.churn_OutageList) C.churn_TryStatus {
	return C.churn_try_drop_OutageList(heap, list)
}

func (c *Condenser) free() {
	C.churn_free_heap(&c.state.heap)
	C.free(unsafe.Pointer(c.state))
	c.state, c.handle = nil, nil
}
