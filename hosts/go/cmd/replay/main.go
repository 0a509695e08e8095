// Replay is a small collector. It reads a recorded feed from standard input, and prints each
// incident. A line of the feed is one of these, or a comment that begins with #:
//
//	SECONDS announce SESSION BLOCK[,BLOCK...] [AS...]
//	SECONDS withdraw SESSION BLOCK[,BLOCK...]
//	SECONDS down SESSION
//	SECONDS up SESSION
//	SECONDS complete SESSION
//	loaded
//
// The line "loaded" says that all before it was the starting tables, and isn't news. The news
// has to be in order of time, give or take the 70 s in which a route settles.
//
// With the option -outages, it also prints the blocks that are still unreachable at the end. It
// refuses any other argument.
package main

import (
	"bufio"
	"cmp"
	"errors"
	"flag"
	"fmt"
	"io"
	"math"
	"os"
	"strings"

	"churn"
)

func main() {
	withOutages := flag.Bool("outages", false, "after the last incident, print the blocks that are still unreachable")
	flag.Parse()
	if flag.NArg() > 0 {
		fmt.Fprintf(os.Stderr, "replay: %q isn't an option, and the feed is read from standard input\n", flag.Arg(0))
		flag.Usage()
		os.Exit(2)
	}
	if err := replay(os.Stdin, os.Stdout, *withOutages); err != nil {
		fmt.Fprintln(os.Stderr, "replay:", err)
		os.Exit(1)
	}
}

// Incidents are held to the end, since a "loaded" line may yet discard them. A live collector would
// call Advance on a ticker, and send on what it returns.
type collector struct {
	condenser *churn.Condenser
	incidents []churn.Incident
	// Names the first line that went back in time. That too is held, as it's harmless in the tables.
	disorder error
}

func replay(feed io.Reader, out io.Writer, withOutages bool) error {
	condenser, err := churn.New(churn.DefaultSettings())
	if err != nil {
		return err
	}
	defer condenser.Close()

	c := collector{condenser: condenser}
	lines := bufio.NewScanner(feed)
	lines.Buffer(nil, math.MaxInt)
	for number := 1; lines.Scan(); number++ {
		if err := c.handle(lines.Text()); err != nil {
			err = fmt.Errorf("line %d: %w", number, err)
			if !errors.Is(err, churn.ErrClockAhead) {
				return err
			}
			c.disorder = cmp.Or(c.disorder, err)
		}
	}
	if err := cmp.Or(lines.Err(), c.disorder); err != nil {
		return err
	}

	rest, err := condenser.Flush()
	if err != nil {
		return err
	}
	for i, incident := range append(c.incidents, rest...) {
		if _, err := io.WriteString(out, describe(i+1, incident)); err != nil {
			return err
		}
	}
	if withOutages {
		return printOutages(condenser, out)
	}
	return nil
}

func printOutages(condenser *churn.Condenser, out io.Writer) error {
	outages, err := condenser.Outages()
	if err != nil {
		return err
	}
	buffered := bufio.NewWriter(out)
	for _, outage := range outages {
		fmt.Fprintf(buffered, "still unreachable: %v (since: %d)\n", outage.Block, outage.Since.Unix())
	}
	return buffered.Flush()
}

func (c *collector) handle(text string) error {
	words := strings.Fields(text)
	switch {
	case len(words) == 0 || strings.HasPrefix(words[0], "#"):
		return nil
	case len(words) == 1 && words[0] == "loaded":
		c.incidents, c.disorder = nil, nil
		_, err := c.condenser.Flush()
		return err
	}

	e, err := parseEvent(words)
	if err != nil {
		return err
	}
	if err := e.push(c.condenser); err != nil {
		return err
	}

	// Only Advance notices that an earlier stamp was far ahead of this one.
	finished, err := c.condenser.Advance(e.at)
	c.incidents = append(c.incidents, finished...)
	return err
}

func describe(number int, incident churn.Incident) string {
	var text strings.Builder
	updates := 0
	for _, change := range incident.Changes {
		updates += change.Updates
	}
	for _, flap := range incident.Flaps {
		updates += flap.Updates
	}
	fmt.Fprintf(&text, "incident %d (changes: %d, updates: %d)\n", number, len(incident.Changes), updates)
	for _, candidate := range incident.Candidates {
		fmt.Fprintf(&text, "  candidate: %v\n", candidate)
	}
	for _, block := range incident.Unreachable {
		fmt.Fprintf(&text, "  unreachable: %v\n", block)
	}
	for _, flap := range incident.Flaps {
		path := "none"
		if flap.Path != nil {
			path = fmt.Sprint(flap.Path)
		}
		fmt.Fprintf(&text, "  flap: %v (session: %d, path: %s, first: %d, last: %d, updates: %d)\n",
			flap.Block, flap.Session, path, flap.Began.Unix(), flap.Ended.Unix(), flap.Updates)
	}
	return text.String()
}
