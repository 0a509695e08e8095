# Route Churn Condenser
When one link on the internet fails, an exchange hears thousands of route announcements as networks try other paths. This library folds them into a few incidents. It's written in Stet, and a collector in Go calls it.

Your collector pushes each announcement and withdrawal. The library waits for each route, which is one session's way to one block of addresses, to settle. If the route has a different path by then, that's a change, and changes that share a link make an incident. Each incident names its likely causes, and lists the blocks that are still unreachable. Sessions that go down or come up get incidents of their own, and so do routes that keep flapping without changing.

## Try it
You need Stet, Go 1.24 or later, and a C compiler for cgo. Build the library first:

    stet release churn.stet --lib c -o hosts/go/lib

Then give a feed to the replay, which is a [small collector](hosts/go/cmd/replay/main.go). In this one, the link between networks 2 and 3 fails. Session 1 tries a stale path, and then finds a detour to just one of its two blocks.

```sh
go -C hosts/go run ./cmd/replay -outages <<END
0 announce 1 192.0.2.0/24,198.51.100.0/24 1 2 3
0 announce 2 192.0.2.0/24,198.51.100.0/24 5 2 3
loaded
100 announce 1 192.0.2.0/24,198.51.100.0/24 1 5 2 3
105 withdraw 2 192.0.2.0/24,198.51.100.0/24
110 announce 1 192.0.2.0/24 1 4 3
110 withdraw 1 198.51.100.0/24
END
```
An announcement's line has the time in seconds, the word `announce`, the session's number, the blocks, and the path of networks that leads to them. A withdrawal has no path. The line `loaded` says that all before it was the starting tables, so the replay discards the incidents that those lines make. For the rest, it prints this:

```text
incident 1 (changes: 4, updates: 6)
  candidate: lost AS2-AS3 (other routes on it: 0)
  unreachable: 198.51.100.0/24
still unreachable: 198.51.100.0/24 (since: 235)
```
The last line is there because of `-outages`. [outage.txt](hosts/go/cmd/replay/outage.txt) is a longer feed, in which a link fails and is mended.

## Call it from Go
Build the library as above. Then add `require churn v0.0.0` and `replace churn => PATH/hosts/go` to your go.mod. If you vendor your dependencies, run `go mod vendor` again after each build.

```go
package main

import (
	"fmt"
	"log"
	"net/netip"
	"time"

	"churn"
)

func main() {
	condenser, err := churn.New(churn.DefaultSettings())
	check(err)
	defer condenser.Close()

	const session = 1
	now := time.Now()
	blocks := []netip.Prefix{netip.MustParsePrefix("192.0.2.0/24")}

	// Push the starting tables, and discard the incidents that they make.
	check(condenser.Announce(now, session, blocks, []uint32{64501, 64510}))
	_, err = condenser.Flush()
	check(err)

	check(condenser.Withdraw(now, session, blocks))

	// A live collector calls Advance(time.Now()) every second or so.
	incidents, err := condenser.Advance(now.Add(3 * time.Minute))
	check(err)
	for _, incident := range incidents {
		fmt.Println(incident.Candidates, incident.Unreachable)
	}
}

func check(err error) {
	if err != nil {
		log.Fatal(err)
	}
}
```
This prints `[lost AS64501-AS64510 (other routes on it: 0)] [192.0.2.0/24]`. Incidents pile up until you collect them, and nothing is saved, so call `Flush` before you stop. Any number of goroutines may share a condenser, and `go doc -all` in hosts/go describes every call and error.

Three settings say how long it waits.

| Setting | Default | Meaning |
|-|-|-|
| `Quiet` | 70 s | A route has settled once it has had no news for this long. If it's back on its old path, there's no change. |
| `MaxWait` | 10 min | A route that hasn't settled after this long is taken as it stands. It's also the longest that a session loads its table. |
| `Window` | 60 s | A change or a flap waits this long for others to join its incident. It can't be longer than `Quiet`. |

## What's proved, and what's only tested
These are proved of the Stet library for every feed, unless a call is aborted. Time means the calls' stamps, so a flush or a stamp from far ahead ends every wait.
- **No change or flap is lost or reported twice.** Each is either still waiting or in exactly one incident, and none is made up. After a flush, nothing is waiting, and each route's changes lead step by step to the last path that it was given.
- **A repeat is never a change.** Announcing the path that a session last gave for a block only lets time pass. An update gives its path to the routes that it names, and to no others.
- **Links are blamed fairly.** A link is a candidate for having failed exactly when every change in the incident used it before and has settled without it. The reverse holds for a link that was gained.
- **Sessions are named fairly.** An incident names a session only if all its changes are [that session's own](#sessions), of that kind, and every such change is in an incident that does.
- **A session's calls touch only that session,** apart from letting time pass. `Down` and `Up` leave it no announced route, and its loading starts and stops as described below.
- **A path that's only tried isn't reported, unless `MaxWait` runs out.** A change has the last path that was heard, and isn't made until its route has been quiet for `Quiet` or has run out of time. A route is reported as [flapping](#flaps) exactly when `MaxWait` runs out less than `Quiet` after its last update.
- **Nothing is kept waiting.** After `Advance`, every route that was due has settled, and every change or flap from a `Window` ago has been handed over. Nothing puts off `MaxWait`, and every call on a condenser comes to an end.
- **Unreachable blocks are reported truly.** An incident never lists a block to which some session [has a route](#unreachable-blocks). After `Advance`, a block with no route is listed by the last incident that mentions it, flaps aside, unless a change to it is still waiting. A call makes at most one incident that only lists blocks.
- **The list of outages has just the right blocks.** A block is on it, once, exactly if an incident has listed it, no later one has had a change to it without listing it, and no session has a route to it. Asking for the list changes nothing.
- **Resets leave no timers behind.** A route has exactly one timer while it's settling, and none afterward.
- **Good calls aren't refused, and a refused call changes nothing.** Settings are refused only if they break 0 < `Window` ≤ `Quiet` ≤ `MaxWait`, an announcement only if its path is too long, and `Advance` only if it's more than `Quiet` behind the clock. No route ever has a path of over 1,000 entries.

The proofs don't say which changes go together. These are only tested:
- A slow model works out every incident of many drawn feeds, and the library has to match it. That checks which changes and flaps are grouped, where a group is cut, that no incident is empty or early, the order of everything, the networks named as causes, all the counts, and the outages' times.
- Examples, drawn failures and a simulated storm check that a link's failure stays together, and that its incident points to that link.
- Examples check which paths are too long, the order of IPv4 and IPv6 blocks, that large resets are silent, and what resets cost.
- The Go package and the replay have tests and no proofs. Those cover their checks and conversions, racing sessions, and the library's running out of memory.

Lookups and counters inside the library, and that each block is well formed, are checked as it runs. If such a check failed, the call would give `ErrAborted`, and that condenser would be lost, but not the process.

## Limits to know about
- **One hostile session can stall every call for about a minute.** With a short route on each link of a path of 255 networks, the 15,000 routes that fit in one BGP message take 12 to 16 s to group. Moving them between two such paths, while a short route changes on each link, took 54 s. Nothing limits a session's routes, or [their memory](#memory), so limit them in your collector.
- **A failed link can come with another incident that suspects a healthy one,** because routes that never used the failed link can move too. A failover can also [hide the link that failed](#how-changes-are-grouped).
- **A stamp from far ahead settles every route as it stands, and then stops the clock.** `Advance` gives `ErrClockAhead`, and `Flush` recovers, but an outage that came and went in the meantime is missed. A block that was lost then keeps a false time on the list of outages, even after the flush. Only `Advance` notices, so call it when you replay a recording too.
- **Only the exact block counts.** A larger or smaller one doesn't make it reachable, so a block that's replaced by its two halves stays on the list of outages.
- **A block that's dark most of the time may never be called unreachable.** If it's announced whenever `MaxWait` runs out, it has a settled path, and only shows up in flaps.
- **The replay can't tell a cut or joined recording.** A path that's cut short reads as a new path, and a second `loaded` line discards all the incidents before it. Nor does it check the order of the lines before `loaded`, though they can affect the list of outages.

## The details

### Paths and times
A path is a list of AS numbers, nearest first, so leave out an AS_SET. Put the exchange's own number first if a member's connection to it should count as a link.

A path is refused with `ErrPathTooLong` if it has more than 1,000 entries, padding included, or more than 255 networks, where one that's repeated next to itself counts once. **Withdraw those blocks instead,** or the session's old routes to them will stand. A whole call is also refused if any of its blocks is invalid, or its time is over 18,000 years from 1970.

Time passes only as your calls say. A call that's stamped before an earlier one counts as coming at that one's time, unless there's been a `Flush` between them.

### How changes are grouped
A change's possible causes are the links that it lost and gained. If there are none, as when a network pads a path, they're the networks that it names more or fewer times. Of the causes that it shares, each change backs the weightiest. A cause weighs the number of waiting changes that have it, times their share of the link's routes, so a busy link doesn't hide the one that failed. When the oldest change has waited for `Window`, it leaves with all that back the same cause. A burst that outlasts the window makes several incidents.

A failover's changes may back the link that they gained. So such a group is cut in two if at least nine in ten of its changes lost one link, and they outnumber the settled routes still on it. They make one incident and any others make another. Both finish at once, and neither is cut again. Of several such links, the one that most changes lost is taken, and then the lowest. Below that limit, the failed link stays hidden. If eight routes move to a backup and one new block joins them, the incident names only the backup.

An incident's candidates are the causes that fit all its changes, and those whose link the fewest other routes use come first. Only settled paths count, so a link can be named as lost while a route is already on its way back to it.

### Flaps
If `MaxWait` runs out less than `Quiet` after a route's own last update, its change is marked as flapping. If the route is just then as it was before, which may be no path, that's a flap and not a change. Flaps are gathered for one `Window` from the first, and come out in order, as an incident that has nothing else. The replay prints one like this:

    incident 1 (changes: 0, updates: 20)
      flap: 192.0.2.0/24 (session: 1, path: [1 2 3], first: 0, last: 599, updates: 20)

### Sessions
You number the sessions, and say when each goes down, comes up and has sent its whole table.

```go
check(condenser.Down(time.Now(), session)) // The connection has closed.

check(condenser.Up(time.Now(), session)) // It's back. Say so before you push its table.
check(condenser.Announce(time.Now(), session, blocks, []uint32{64501, 64510}))
check(condenser.Complete(time.Now(), session)) // Every address family has had its End-of-RIB.
```
`Down` withdraws each of the session's announced routes, IPv4 first, then by address, then shortest first. They settle as usual, and a later announcement is accepted even without an `Up`.

`Up` does all that `Down` does, even if the session was loading already. The session is then *loading* until `Complete`, `Down` or `MaxWait` after that `Up`. A call at exactly that last moment is too late, and a `Flush` lets loading run out. If the session isn't loading, `Complete` only lets time pass.

Loading holds the session's routes, so that none settles by going quiet. `Quiet` counts from when loading stops, or from a later update, while each route's `MaxWait` runs as usual. So a reset makes no incident if the session is up less than `Quiet` after it went down, and has sent the same table at least `Quiet` before `MaxWait` runs out. By default, those are 70 s and 530 s after the down. But a route that was still settling, as it is for `Quiet` after an earlier reset, keeps the `MaxWait` that it had begun, and may be reported.

Some changes are the session's own, which is decided as each settles.

| First candidate | The change |
|-|-|
| `session 1 went down` | Its last update was made by a `Down` or an `Up`, and the session hasn't completed a table since. Running out of time completes nothing. |
| `session 1 came up` | It starts from no path, and its last update came while the session was loading. |

Any other change is ordinary, including a route that the new table moves, or that a complete table leaves out. A session's own changes are grouped only with those of the same session and kind, for one `Window` from the first, and share no cause with ordinary ones. Their incident is never cut, and may have just one change. It has other candidates and unreachable blocks as any incident does.

To add a session to a running condenser, call `Up`, push its table and call `Complete`. Don't `Flush`, which would cut short every other session's waits. If it's complete at least `Quiet` before its time runs out, the table comes out as one incident, which you can skip because its first candidate's `Kind` is `SessionCameUp`. A slower table may make several, and what's sent after `MaxWait` is ordinary.

### Unreachable blocks
A block is unreachable if no session has a route to it. A session has one if it has a settled path to the block, or its last word on it was an announcement. So a settled route counts until its withdrawal settles, but one that was only tried and withdrawn doesn't. An incident speaks of the time that it finished, however late you collect it.

If only tried routes kept a block off an incident's list, and none has settled on a path since, the block is listed at the moment that the last is withdrawn. All the blocks that one `Withdraw`, `Down` or `Up` lists in this way share one incident, which has no changes and no candidates. It has each once, in the order that the call withdrew them, and separate calls never share one.

`Outages` returns the blocks that are still unreachable and since when, IPv4 first, then by address, then shortest first. It lets no time pass, so keep calling `Advance`.
- A block joins that list when an incident lists it, with the time that the incident finished, whether or not you've collected it. Listing it again doesn't change that time. A flush doesn't empty the list, and its incidents count with the times at which they would have finished.
- It leaves when a later incident has a change to it and doesn't list it. If it's listed after that, it joins with the new time.
- Meanwhile it's left out whenever some session has a route to it, so it's gone as soon as it's announced. If it loses that route before an incident has taken it off, it's back with its old time.

### The replay
Besides the lines above, the replay reads `SECONDS down SESSION`, and likewise `up` and `complete`. A line that begins with `#` is a comment. A `loaded` line doesn't empty the list of outages.

If a line is malformed, has a path that's too long, or is news that's stamped more than 70 s before earlier news, the replay names that line, prints no incidents and exits with 1. It reads only standard input. Given an unknown option, or an argument such as a file's name, it names that and exits with 2.

### Speed
These times are from one core. To repeat them, run `go test -v` in hosts/go with the options shown.
- With 4 million routes, a storm of 1.6 million updates took 4 to 5 s, and the longest `Advance` took 0.2 s. Loading those routes took 14 to 17 s and peaked at under 4 GB, of which the library kept 1.3 GB (`-run Storm -blocks 500000`).
- For a session of a million routes, `Down` took 0.4 s, and a whole reset 2 s. Resetting 500 small sessions beside it took under 10 ms, since `Down` and `Up` take time only by the routes that they withdraw. A list of a million outages took up to 0.12 s, and a list of one about 10 µs (`-run 'Large|Switch' -blocks 1000000`).
- Resets don't add up. With `Quiet` and `Window` at 10 s and `MaxWait` at an hour, 120 resets of a million routes cost what one did, which was 1.3 s for the longest `Advance` and a peak of 1.4 GB (`-run SendNoRoute -blocks 1000000`).

### Memory
A settled route keeps about 320 bytes with a short path, and about 4.5 KB with one of 1,000 entries. Moving it to another such path takes 9 KB while that settles, and then 13 KB until its change is collected, or 17 KB if yet another path is settling. Handing the change over takes another 8 KB of Go's memory. If both paths also have 255 networks, and share no link, a waiting change takes 40 to 55 KB. So one BGP message of 15,000 new blocks took the process to between 200 and 330 MB.

A block that's gone for good stays on the list of outages, and keeps 56 to 112 bytes. Nothing limits that list, so a session that keeps announcing new blocks and losing them makes it grow.

If the system refuses memory to the library, the call gives `ErrAborted`, and only that condenser is lost. **Running out of memory still ends the whole process in two cases:**
- Go can't recover if it's the one that's refused. `Advance`, `Flush` and `Outages` copy their whole answer into Go's memory while the library still holds it, and once the library has taken nearly all that there is, any allocation in Go can fail. Under a limit of 600 MB, 36,000 blocks on paths of 1,000 entries gave their incident, 38,000 to 50,000 ended the process, and 52,000 to 100,000 gave `ErrAborted`.
- The system may kill the process instead of refusing, as Linux does at a container's memory limit.
