package churn

// #include <churn.h>
import "C"

import (
	"encoding/binary"
	"fmt"
	"net/netip"
	"time"
	"unsafe"
)

// The library's times go up to 2^59 microseconds either side of 1970.
const maxSeconds = 1 << 59 / 1_000_000

// as reads a C union, which cgo shows as an array of bytes, as one of its members.
func as[Member, Union any](union *Union) *Member { return (*Member)(unsafe.Pointer(union)) }

// convert maps a C list to a new slice. An empty list's data needn't be an address that Go's
// runtime accepts, so it's never loaded.
func convert[From, To any](data **From, size C.size_t, f func(*From) To) []To {
	out := make([]To, size)
	if size > 0 {
		items := unsafe.Slice(*data, size)
		for i := range items {
			out[i] = f(&items[i])
		}
	}
	return out
}

func cDuration(d time.Duration) C.churn_Duration  { return C.churn_Duration(d.Microseconds()) }
func goDuration(d C.churn_Duration) time.Duration { return time.Duration(d) * time.Microsecond }
func goTime(m C.churn_Moment) time.Time           { return time.UnixMicro(int64(m)).UTC() }

func cMoment(t time.Time) (C.churn_Moment, error) {
	if seconds := t.Unix(); seconds < -maxSeconds || seconds >= maxSeconds {
		return 0, ErrBadTime
	}
	return C.churn_Moment(t.UnixMicro()), nil
}

// cBlocks checks an update's blocks. If a bad one reached the library, it would abort the call, and
// the condenser would be lost.
func cBlocks(prefixes []netip.Prefix) ([]C.churn_Block, error) {
	blocks := make([]C.churn_Block, len(prefixes))
	for i, prefix := range prefixes {
		if !prefix.IsValid() {
			return nil, fmt.Errorf("%w at index %d", ErrBadBlock, i)
		}
		setBlock(&blocks[i], prefix.Masked())
	}
	return blocks, nil
}

func setBlock(block *C.churn_Block, prefix netip.Prefix) {
	block.length = C.uint8_t(prefix.Bits())
	bytes := prefix.Addr().As16()
	if prefix.Addr().Is4() {
		block.first.kind = C.churn_Addr_v4
		*as[uint32](&block.first.anon0) = binary.BigEndian.Uint32(bytes[12:])
	} else {
		block.first.kind = C.churn_Addr_v6
		halves := as[[2]uint64](&block.first.anon0)
		halves[0], halves[1] = binary.BigEndian.Uint64(bytes[:8]), binary.BigEndian.Uint64(bytes[8:])
	}
}

func goBlock(block *C.churn_Block) netip.Prefix {
	if block.first.kind == C.churn_Addr_v4 {
		var bytes [4]byte
		binary.BigEndian.PutUint32(bytes[:], *as[uint32](&block.first.anon0))
		return netip.PrefixFrom(netip.AddrFrom4(bytes), int(block.length))
	}
	var bytes [16]byte
	halves := as[[2]uint64](&block.first.anon0)
	binary.BigEndian.PutUint64(bytes[:8], halves[0])
	binary.BigEndian.PutUint64(bytes[8:], halves[1])
	return netip.PrefixFrom(netip.AddrFrom16(bytes), int(block.length))
}

func goPath(path *C.churn_U32ListOrNone) []uint32 {
	if !path.is_some {
		return nil
	}
	return convert(&path.value.data, path.value.size, func(n *C.uint32_t) uint32 { return uint32(*n) })
}

func goChange(change *C.churn_Change) Change {
	return Change{
		Session:    uint64(change.route.session),
		Block:      goBlock(&change.route.block),
		Before:     goPath(&change.before),
		After:      goPath(&change.after),
		Began:      goTime(change.began),
		Ended:      goTime(change.ended),
		Updates:    int(change.updates),
		IsFlapping: bool(change.is_flapping),
	}
}

func goFlap(flap *C.churn_Flap) Flap {
	return Flap{
		Session: uint64(flap.route.session),
		Block:   goBlock(&flap.route.block),
		Path:    goPath(&flap.path),
		Began:   goTime(flap.began),
		Ended:   goTime(flap.ended),
		Updates: int(flap.updates),
	}
}

func goCandidate(candidate *C.churn_Candidate) Candidate {
	out := Candidate{OtherRoutes: int(candidate.other_routes)}
	switch cause := &candidate.cause; cause.kind {
	case C.churn_Cause_lost:
		out.Kind, out.Link = LinkLost, goLink(as[C.churn_Link](&cause.anon0))
	case C.churn_Cause_gained:
		out.Kind, out.Link = LinkGained, goLink(as[C.churn_Link](&cause.anon0))
	case C.churn_Cause_network:
		out.Kind, out.Network = NetworkChanged, *as[uint32](&cause.anon0)
	case C.churn_Cause_went_down:
		out.Kind, out.Session = SessionWentDown, *as[uint64](&cause.anon0)
	case C.churn_Cause_came_up:
		out.Kind, out.Session = SessionCameUp, *as[uint64](&cause.anon0)
	default:
		panic("churn: the library has a kind of cause that this package doesn't know")
	}
	return out
}

func goLink(link *C.churn_Link) Link { return Link{uint32(link.low), uint32(link.high)} }

func goIncident(incident *C.churn_Incident) Incident {
	return Incident{
		Changes:     convert(&incident.changes.data, incident.changes.size, goChange),
		Candidates:  convert(&incident.candidates.data, incident.candidates.size, goCandidate),
		Unreachable: convert(&incident.unreachable.data, incident.unreachable.size, goBlock),
		Flaps:       convert(&incident.flaps.data, incident.flaps.size, goFlap),
	}
}

func goIncidents(list *C.churn_IncidentList) []Incident {
	return convert(&list.data, list.size, goIncident)
}

func goOutage(outage *C.churn_Outage) Outage {
	return Outage{Block: goBlock(&outage.block), Since: goTime(outage.since)}
}

func goOutages(list *C.churn_OutageList) []Outage { return convert(&list.data, list.size, goOutage) }
