package main

import (
	"errors"
	"fmt"
	"net/netip"
	"strconv"
	"strings"
	"time"

	"churn"
)

// An event is a line of the feed that has a stamp.
type event struct {
	at      time.Time
	action  action
	session uint64
	blocks  []netip.Prefix // for announce and withdraw
	path    []uint32       // for announce
}

type action string

const (
	announce action = "announce"
	withdraw action = "withdraw"
	down     action = "down"
	up       action = "up"
	complete action = "complete"
)

// push makes the call that the event stands for.
func (e event) push(c *churn.Condenser) error {
	switch e.action {
	case announce:
		return c.Announce(e.at, e.session, e.blocks, e.path)
	case withdraw:
		return c.Withdraw(e.at, e.session, e.blocks)
	case down:
		return c.Down(e.at, e.session)
	case up:
		return c.Up(e.at, e.session)
	case complete:
		return c.Complete(e.at, e.session)
	}
	panic("replay: parseEvent let an unknown action through")
}

func parseEvent(words []string) (e event, err error) {
	if len(words) > 1 {
		e.action = action(words[1])
	}
	isUpdate := e.action != down && e.action != up && e.action != complete
	if isUpdate && len(words) < 4 {
		return e, errors.New("expected a time, an action, a session and blocks")
	}
	if !isUpdate && len(words) != 3 {
		return e, fmt.Errorf("expected just a session after %s", e.action)
	}

	if e.at, err = parseTime(words[0]); err != nil {
		return e, err
	}
	if e.session, err = strconv.ParseUint(words[2], 10, 64); err != nil || !isUpdate {
		return e, err
	}
	if e.blocks, err = parseBlocks(words[3]); err != nil {
		return e, err
	}
	if e.path, err = parsePath(words[4:]); err != nil {
		return e, err
	}
	if e.action != announce && (e.action != withdraw || e.path != nil) {
		return e, errors.New("expected announce, or withdraw with no path")
	}
	return e, nil
}

func parseTime(word string) (time.Time, error) {
	seconds, err := strconv.ParseInt(word, 10, 64)
	return time.Unix(seconds, 0), err
}

func parseBlocks(list string) (blocks []netip.Prefix, err error) {
	for word := range strings.SplitSeq(list, ",") {
		block, err := netip.ParsePrefix(word)
		if err != nil {
			return nil, err
		}
		blocks = append(blocks, block)
	}
	return blocks, nil
}

func parsePath(words []string) (path []uint32, err error) {
	for _, word := range words {
		network, err := strconv.ParseUint(word, 10, 32)
		if err != nil {
			return nil, err
		}
		path = append(path, uint32(network))
	}
	return path, nil
}
