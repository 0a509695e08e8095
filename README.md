# Route Churn Condenser
A library, written in Stet and called from Go, that folds a torrent of internet route changes into a few incidents. Your collector pushes each announcement and withdrawal. The library waits for each route to settle, compares its paths before and after, and groups the changes that share a link. Each incident has its changes, its candidate causes and the blocks that are still unreachable. Routes that keep flapping without changing get incidents of their own, and so do sessions that go down or come up. You can also ask at any time [which blocks are still out](#ask-which-blocks-are-still-unreachable), and since when.

## Try it
You need Stet, Go 1.24 or later, and a C compiler for cgo.

    stet release churn.stet --lib c -o hosts/go/lib
    cd hosts/go
    go run ./cmd/replay < cmd/replay/outage.txt

That [small collector](hosts/go/cmd/replay/main.go) replays a link that fails and is mended:

    incident 1 (changes: 6, updates: 12)
      candidate: lost AS64510-AS64520 (other routes on it: 0)
      unreachable: 198.51.100.0/24
    incident 2 (changes: 6, updates: 6)
      candidate: gained AS64510-AS64520 (other routes on it: 0)

It reads the feed only from standard input. Given an argument that isn't an option, such as a file's name, it names that on standard error, prints no incidents and exits with 2.

## Call it from Go
Build the library as above. Then add `require churn v0.0.0` and `replace churn => PATH/hosts/go` to your go.mod. If you vendor your dependencies, `go mod vendor` copies the built library too, so run it again after each build.

```go
package main

import (
	"fmt"
	"log"
	"net/netip"
	"time"

	"churn"
)

func main() {
	condenser, err := churn.New(churn.DefaultSettings())
	check(err)
	defer condenser.Close()

	const session = 1
	now := time.Now()
	blocks := []netip.Prefix{netip.MustParsePrefix("192.0.2.0/24")}

	// Push the starting tables, and discard the incidents that they make.
	check(condenser.Announce(now, session, blocks, []uint32{64501, 64510}))
	_, err = condenser.Flush()
	check(err)

	check(condenser.Withdraw(now, session, blocks))

	// A live collector calls Advance(time.Now()) every second or so.
	incidents, err := condenser.Advance(now.Add(3 * time.Minute))
	check(err)
	for _, incident := range incidents {
		fmt.Println(incident.Candidates, incident.Unreachable)
	}
}

func check(err error) {
	if err != nil {
		log.Fatal(err)
	}
}
```
This prints `[lost AS64501-AS64510 (other routes on it: 0)] [192.0.2.0/24]`. Any number of goroutines may share a condenser, and `go doc -all` in hosts/go describes every call and error.

- **A route** is one session's way to one block. You number the sessions, and [say when each goes down or comes up](#follow-a-session).
- **A path** is a list of AS numbers, nearest first, so leave out an AS_SET. Put the exchange's own number first if a member's connection to it should count as a link. A path is refused with `ErrPathTooLong` if it has more than 1,000 entries, padding included, or more than 255 networks, where a network that's repeated next to itself counts once. That changes nothing, not even the clock, so **withdraw those blocks instead**, or the session's old routes to them will stand. The replay stops at such a line, and names it.
- **Time** passes only as your calls say. An update that's stamped before an earlier call counts as coming at that call's time, unless there's been a `Flush` between them. So one stamp from far ahead settles every route as it stands, and then stops the clock. `Advance` gives `ErrClockAhead`, and `Flush` recovers, but an outage that came and went in the meantime is missed. Only `Advance` notices, so call it when you replay a recording too.
- **Incidents** pile up until you collect them. Nothing is saved, so `Flush` before you stop.

## Follow a session
Say when a session goes down, comes up and has sent its whole table. These calls treat time as updates do.

```go
check(condenser.Down(time.Now(), session)) // The connection has closed.

check(condenser.Up(time.Now(), session)) // It's back. Say so before you push its table.
check(condenser.Announce(time.Now(), session, blocks, []uint32{64501, 64510}))
check(condenser.Complete(time.Now(), session)) // Every address family has had its End-of-RIB.
```
The replay reads `SECONDS down SESSION`, and likewise `up` and `complete`.

- **`Down`** withdraws each of the session's routes whose last word was an announcement: IPv4 first, then by address, then shortest first. They settle as usual. A later announcement is accepted, even without an `Up`.
- **`Up`** first does all that `Down` does. The session is then *loading*, until `Complete`, `Down` or `MaxWait` after the `Up`. A call at exactly that last moment is too late, and a `Flush` lets loading run out.
- **`Complete`** ends the loading. If the session isn't loading, it only lets time pass.

Loading holds the session's routes, so that none settles by going quiet. `Quiet` counts from when loading stops, or from a later update. Each route's `MaxWait` runs as usual. So for routes that had settled before the down, a reset makes no incident if the session is up less than `Quiet` after it went down, and has sent the same table again at least `Quiet` before `MaxWait` runs out. By default, those are 70 s and 530 s after the down. A route that was still settling, as it is for `Quiet` after an earlier reset, keeps the `MaxWait` that it had begun, so it may be reported.

Some changes are the session's own, which is decided as each settles:

| First candidate | The change |
|-|-|
| `session 1 went down` | Its last update was made by a `Down` or an `Up`, and the session hasn't completed a table since. Running out of time completes nothing. |
| `session 1 came up` | It starts from no path, and its last update came while the session was loading. |

Any other change is ordinary, including a route that the new table moves, or that a complete table leaves out. A session's own changes are grouped only with those of the same session and kind, for one `Window` from the first, and share no cause with ordinary ones. Their incident is never cut, and may have just one change. After the session come any other candidates that fit all its changes, and it lists unreachable blocks as any incident does.

**To add a session** to a running condenser, call `Up`, push its table and call `Complete`, as above. Don't `Flush`, which would cut short every other session's waits. If it's complete at least `Quiet` before its time runs out, the table comes out as one incident. A slower one may make several, and what's sent after `MaxWait` is ordinary. To skip such incidents:

```go
if len(incident.Candidates) > 0 && incident.Candidates[0].Kind == churn.SessionCameUp {
	continue // Candidates[0].Session says which.
}
```

## Ask which blocks are still unreachable
```go
outages, err := condenser.Outages()
check(err)
for _, outage := range outages {
	fmt.Println(outage.Block, "has been unreachable since", outage.Since)
}
```
The list is IPv4 first, then by address, then shortest first. Asking changes nothing and lets no time pass, so keep calling `Advance`.

- **A block joins** when an incident lists it as unreachable, with the time that the incident finished, whether or not you've collected it. Listing it again doesn't change that time. A flush's incidents count, with the times at which they would have finished, and a flush doesn't empty the list.
- **It leaves** when a later incident has a change to it and doesn't list it. If it's listed after that, it joins with the new time.
- **Meanwhile it's left out whenever some session has a route to it,** since such a block is never called unreachable. So it's gone as soon as it's announced. If it loses that route before an incident has taken it off, it's back with its old time.

**A block that's gone for good stays on the list, and keeps 56 to 112 bytes,** IPv4 or IPv6, as the list's room doubles when it fills. A million take 59 MB. The room of blocks that come back is kept for later ones. Nothing limits the list, so a session that keeps announcing new blocks and losing them makes it grow, however few routes it has at once.

With `-outages`, the replay prints the list after its last incident, with the time in seconds. Its `loaded` line doesn't empty the list.

    still unreachable: 198.51.100.0/24 (since: 130)

## How it decides
| Setting | Default | Meaning |
|-|-|-|
| `Quiet` | 70 s | A route has settled once it has had no news for this long. If it's back on its old path, there's no change. |
| `MaxWait` | 10 min | A route that keeps changing, or is held, is taken as it stands after this long. If its last update was less than `Quiet` ago, its change is marked as flapping, or if it's as it was before, that's a flap. It's also the longest that a session loads. |
| `Window` | 60 s | How long a settled change, or a flap, waits for others to join its incident. It can't be longer than `Quiet`. |

A change's possible causes are the links that it lost and gained. If there are none, as when a network pads a path, they're the networks that it names more or fewer times. Of the causes that it shares, each change backs the weightiest. That's the number of waiting changes with that cause, times their share of the link's routes, so a busy link doesn't hide the one that failed. When the oldest change has waited for `Window`, it leaves with all that back the same cause. A burst that outlasts the window makes several incidents.

A failover's changes may back the link that they gained, which would hide the one that failed. So an incident that was grouped by a gained link is cut in two if at least nine in ten of its changes lost one link, and they outnumber the settled routes still on that link. They make one incident, and the rest, if any, make another. Both finish at once, the one with the oldest change first, and neither is cut again. Of several such links, the one that most changes lost is taken, and then the lowest numbers. **Below that limit, the failed link stays hidden.** If eight routes move to a backup and one new block joins them, the incident names only the backup.

An incident's candidates are the causes that fit all its changes. Those whose link the fewest other routes use come first. Only settled paths count here. So with the default settings, if a route on 1 2 3 is withdrawn at 100 s and announced again at 200 s, the incident at 230 s still names 1-2 and 2-3 as lost. The one at 330 s names them as gained.

If `MaxWait` runs out less than `Quiet` after a route's own last update, and the route is just then as it was before (which may be no path), it has flapped. That isn't a change. Flaps are gathered for one `Window` from the first, and then come out as one incident that has nothing else. Its `Flaps` are in the order that they ran out, each with its session, block, path, first and last time, and count of updates. The replay prints them like this:

    incident 1 (changes: 0, updates: 20)
      flap: 192.0.2.0/24 (session: 1, path: [1 2 3], first: 0, last: 599, updates: 20)

An incident speaks of the time that it finished, however late you collect it. A block is unreachable if no session has a route to it. A session has one if it has a settled path to the block, or its last word on it was an announcement. So a settled route counts while its withdrawal is settling, but a route that was only tried and withdrawn doesn't. If only tried routes kept a block off an incident's list, and none has settled on a path since, the block is listed at the moment that the last is withdrawn. All the blocks that one `Withdraw`, `Down` or `Up` lists in this way share one incident, with no changes and no candidates. It has each once, in the order that the call withdrew them. Separate calls never share such an incident.

## What's proved, and what's tested
These are proved of the Stet library, for every feed, unless a call is aborted. Time means the calls' stamps, so a flush or a stamp from far ahead ends every wait, and takes each route as it stands.
- **No change is lost or reported twice.** A route that settles on a new path makes a change, which starts from where its last one ended. Each change is either still waiting or in exactly one incident, and an incident has no other changes. Only `Advance` and `Flush` hand incidents over, and they hand over all that have finished. After a flush, nothing is waiting, and each route's changes lead to the last path that it was given.
- **Nor is any flap.** A route makes a flap exactly when `MaxWait` runs out less than `Quiet` after its last update and finds it as it was, and the flap has that path. Each flap is either still waiting or in exactly one incident, and an incident has no other flaps. After a flush, none is waiting.
- **A repeat is never a change.** Announcing a path that's already the session's last word on the block does nothing but let time pass, and a change's paths before and after always differ. An update gives its path to all the routes that it names, and to no others.
- **Links are blamed fairly.** A link is a candidate for having failed exactly when every change in the incident used it before and doesn't after. The same goes, the other way around, for a link that was gained. When the incident finishes, each "after" is still its route's settled path, though a newer path may be settling.
- **Sessions are named fairly.** A change is its session's own exactly as the table above says. An incident names a session only if every change in it is that session's own, of that kind, and every such change is in an incident that does.
- **A session's calls touch only that session.** `Down` and `Up` leave it no announced route. Loading starts and stops just as described above. Apart from letting time pass, none of the three calls changes another session's routes, waits or loading.
- **Paths that are only tried aren't reported, unless the wait runs out.** A change has the last path that was heard. It isn't made until the route has been quiet for `Quiet` since any hold ended, or else `MaxWait` runs out. It's marked as flapping exactly when `MaxWait` ran out less than `Quiet` after its last update.
- **No route is kept waiting.** After `Advance`, every route that was due has settled, and every change or flap from a `Window` ago is in an incident. Neither news nor a hold puts off `MaxWait`, and every announcement, withdrawal, down, up, complete, advance and flush comes to an end.
- **Resets leave no timers behind.** A route has exactly one timer while it's settling, and none afterward. The time and the bytes that resets take are only tested.
- **Unreachable blocks are reported truly.** An incident never lists a block to which some session has a route as it finishes. After `Advance`, a block with no route is listed by the last incident that mentions it, flaps aside. Only a waiting change to the block can put that off, and a change waits a `Window` at most. After a flush, that last incident lists the block exactly if it has no route. A withdrawal, a down or an up makes at most one incident that only lists blocks, and no other call makes any.
- **The list of outages has just the right blocks.** A block is on it exactly if an incident has listed it, no later one has had a change to it without listing it, and no session has a route to it. It's there only once. Once it's on the list, it stays until somebody announces it. Asking can't change the condenser. The list's times and its order are only tested.
- **Good calls aren't refused.** Settings are refused only if they break 0 < `Window` ≤ `Quiet` ≤ `MaxWait`, an announcement only if its path is too long, and `Advance` only if it's more than `Quiet` behind the clock. A refused call changes nothing, and no route is ever given a path of more than 1,000 entries. Apart from that, which paths are too long is only tested. The Go package also refuses a whole call if any of its blocks is invalid, or its time is over 18,000 years from 1970.

In the two rules about unreachable blocks, a settled path counts as a route until its withdrawal settles. So a block that's withdrawn most of the time, but is announced whenever `MaxWait` runs out, shows up in flaps and is never called unreachable.

The proofs don't say which changes go together, so these are only tested:
- Against a slow model that works out every incident, on feeds with several blocks in a call, sessions that go down and come back, stamps that are off and flushes at any time: which changes are grouped and where a group is cut, which flaps go together and that their incident has nothing else, that no incident is empty or finishes early, the order of incidents and of what's in them (so also that a session is the first candidate), the networks named as causes, the counts of updates and of other routes, and the times and order of the outages.
- By examples, drawn failures and a simulated storm: that a link's failure stays together, and that its incident points to that link, even after a failover that's within the limit above.
- By examples: the order of a down's withdrawals and of outages across address families and lengths, that a large session's reset is silent, and that hundreds of sessions can reset at once.
- The Go package, where the proofs stop: its checks and conversions, racing sessions and the library's running out of memory.

Lookups and counters inside the library, and that each block is well formed, are checked at run time, and it's only tested that those checks pass. If one failed, the call would give `ErrAborted` and that condenser would be lost, but not the process. Running out of memory [can end either](#memory).

## Speed
With 4 million routes on one core, a storm of 1.6 million updates took 4 to 5 s, and the longest `Advance` took 0.2 s. Loading those routes took 14 to 17 s and peaked at under 4 GB, of which the library kept 1.3 GB. A fifth of that is the list of each session's routes, which `Down` needs. To repeat that, run `go test -v -run Storm -blocks 500000` in hosts/go.

Apart from letting time pass, `Down` and `Up` take time by the routes that they withdraw, and `Complete` takes next to none. Resetting 500 sessions of 10 routes each took under 10 ms, whether another session had ten thousand routes or a million. For a session of a million, `Down` took 0.4 s, and a whole reset 2 s. To repeat that, run `go test -v -run 'Large|Switch' -blocks 1000000`.

Resets don't add up, even while the session's routes are held. With `Quiet` and `Window` at 10 s and `MaxWait` at an hour, a session of a million that reset 120 times cost what one reset did: 1.3 s for the longest `Advance`, and a peak of 1.4 GB. To repeat that, run `go test -v -run SendNoRoute -blocks 1000000`.

`Outages` takes time by the length of its answer. A list of one took about 10 µs beside a million routes. A list of a million took up to 0.12 s, during which other calls wait. The same command repeats that, with blocks that are lost in order, which takes half as long.

**A session's routes aren't limited, so one hostile session can stall the condenser.** With a short route on each link of a path of 255 networks, each route on that path takes about 1 ms to group. So the 15,000 that fit in one BGP message hold up every call for 12 to 16 s. If you don't trust a session, limit its routes in your collector.

## Memory
A settled route keeps about 320 bytes with a short path. Each has its own copy of its path, at 4 bytes an entry, so **at the limit of 1,000 entries a route keeps about 4.5 KB.** Moving it to another such path takes more:

| While | Each route takes |
|-|-|
| The new path settles | 9 KB |
| The change waits for its incident, or to be collected | 13 KB, and 4 KB more if yet another path is settling |
| `Advance` or `Flush` hands the change over | Another 8 KB, in Go's memory, for the two paths |

If both paths also have 255 networks, and share no link, a waiting change takes 40 to 55 KB in all. The 15,000 new blocks that fit in one BGP message, on a path of 1,000 entries, took the process to 200 MB, or 330 MB with 255 networks.

If the system refuses memory to the library, the call gives `ErrAborted`, and only that condenser is lost. **Running out of memory still ends the whole process in two cases:**
- **Go is the one that's refused,** since Go can't recover from that. `Advance`, `Flush` and `Outages` copy their whole answer into Go's memory while the library still holds it, so they end the process if there's room for the answer but not for its copy. `Announce` and `Withdraw` copy their blocks. Once the library has taken nearly all that there is, any other allocation in your collector, or in Go's runtime, can be the one that fails.
- **The system kills the process instead of refusing,** as Linux does at a container's memory limit, or when the machine itself runs out. Then there's no `ErrAborted` at all.

For example, with the process's data limited to 600 MB, announcing blocks on 1,000 entries and advancing gave the incident for 36,000 blocks, ended the process for 38,000 to 50,000, and gave `ErrAborted` for 52,000 to 100,000. Nothing limits the number of routes, so limit them in your collector to what these figures leave room for.
