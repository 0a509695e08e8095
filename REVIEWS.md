# Reviews

## 2027-01-09, at 769593b
Two small bugs. Times are in seconds, with the default settings, and Y is 198.51.100.0/24.

### What was tried
All of it went through a release build and the Go package.
- A second model, written for this review, on 30,000 drawn feeds of 150 calls, with many ties, late stamps, resets, flushes, odd blocks and the largest numbers. All 1.7 million incidents matched, and so did the outages after every call.
- Twelve shapes of table, at 100,000 and 400,000 routes, each loaded, moved and lost. No step took over 3.3 s. Also 120 resets of a session of 100,000 routes, whose memory stayed level, and 160,000 condensers made and closed by eight goroutines.
- 1.2 million blocks lost for good. Their memory is as README.md says.
- A link of 100,000 routes that fails over 30, 180 and 600 s. That made 1, 3 and up to 21 incidents, and each named the link, though not always first.
- The replay, with odd arguments, CR LF, negative and huge stamps, a cut file and two recordings joined.

### Bugs
**1. A reset that README.md says is silent can report a session down and its blocks unreachable.** Give the replay this:

    0 announce 1 198.51.100.0/24 1 3 8
    loaded
    0 down 1
    30 up 1
    40 announce 1 198.51.100.0/24 1 3 8
    300 complete 1
    360 down 1
    390 up 1
    700 announce 1 198.51.100.0/24 1 3 8
    710 complete 1

- *Right answer:* no incident. "Follow a session" promises none if the session is up within 70 s of the down, and has sent the same table within 530 s of it. These two resets take 30 and 40 s, and 30 and 340 s. Each alone prints nothing.
- *What it did:* it printed `session 1 went down` with Y unreachable, and then `session 1 came up`. Likewise, withdrawing Y at 0 and announcing it at 1, then down at 70, up at 100, Y at 590 and complete at 595, prints a flap.
- Both answers fit rule 4 in NOTES.md, so it may be the promise that's wrong.

**2. The replay ignores a misplaced or misspelled `-outages`, which then passes for an empty list.** The feed is `0 announce 1 198.51.100.0/24 1 3 8`, `loaded` and `0 withdraw 1 198.51.100.0/24`, on standard input. Run `replay outages`, `replay –outages` (a pasted en dash), `replay - -outages` or `replay feed.txt -bogus`.
- *Right answer:* a refusal, or the list where it was asked for. NOTES.md says that an unknown option is refused "so that a misspelled `-outages` can't pass for an empty list".
- *What it did:* each printed the incident and no `still unreachable` line, and exited with 0. `replay -outages feed.txt`, with nothing on standard input, printed nothing and exited with 0.

### For the owner to decide
Each of these was run. They follow the written rules, but could hurt a user.
1. **A block leaves the list as soon as it's announced,** and not at a later incident as the ticket says. This is the open question in NOTES.md. With Y out since 130, an announcement at 1000 empties the list, and a withdrawal at 1001 brings back "since 130". If Y is then up for 59 s of every minute for a day, it shows 1,440 times, always "since 130".
2. **A block that's dark 98% of the time may never be on the list.** Y is withdrawn at 0, 60, 120 and so on for a day, and announced 59 s after each. There are 143 incidents, of flaps, but the list is empty at every second. A status page that reads only the list shows nothing wrong.
3. **One stamp from far ahead leaves a false time on the list, even after `Flush` recovers.** Another session's update is stamped 1,000,000,000, and Y is withdrawn at 10. `Advance` gives `ErrClockAhead`, and `Outages` an empty list with no error. After the flush, Y is out "since 1,000,000,130", and keeps that until it comes back.
4. **The replay doesn't check the order of lines before `loaded`, though they now feed the list.** `5000 announce 2 192.0.2.0/24 5 9`, then Y announced at 0 and withdrawn at 1000, then `loaded`, prints no outage and exits with 0. In order of time, it prints Y since 1130. Without `loaded`, it's refused.
5. **A hostile session can stall the condenser for nearly four times as long as README.md says.** Its case of 15,000 routes took 14 s here. Moving them to a second path of 255 networks, while a short route changes on each link of both paths, took 52 s.
6. **A block that's replaced by its two halves is "still unreachable" for good,** though every address in it can be reached. Withdraw Y and announce both its /25s. The exact-block rule used to cost one line in an incident, and now leaves a lasting entry that no call can clear.
7. **The replay can't tell a damaged recording.** A last line that's cut from `1 3 8` to `1 3` blames the link 3-8. If two recordings are joined, the second `loaded` drops the first's incidents without a word.

## 2027-01-09, at 28010a1
Two more bugs, both about time or memory. No answer was wrong. The code hasn't changed since the review above, so its two bugs and seven cases stand. Times are in seconds, with the default settings unless others are given.

### What was tried
This review looked where that one didn't: at other settings, known answers and the Go package's edges. All of it went through a release build, called from another Go module.
- 5,000 drawn feeds with drawn settings, many of them equal to each other. Each gave the same incidents and outages in microseconds across 1970, in years from year 1, and with repeated calls, split calls, refused calls and an `Advance` at every tick.
- Twelve drawn internets of 300 networks and 20 sessions, routed by customer, peer and provider, in which 3,421 links failed and were mended, one at a time. The number of changes and the list of outages were right every time. For the causes, see case 2 below.
- A session of a million routes that keeps resetting, under five sets of settings. Also a million connections that each take a new session number, which left the process at 57 MB.
- 25 patterns of session numbers, IPv6 blocks and links that might collide in a hash table, at 200,000 routes. Each took under 0.9 s.
- `Close` racing with five other calls, 20,000 condensers open at once, paths that are slices of a Go struct with pointers, and real limits on the process's memory.
- The replay, at the 530 s edge of a silent reset, and with a directory as input, a full disk and its own output.

### Bugs
**1. With a long `MaxWait`, a session that keeps resetting takes gigabytes, and then stalls every call for minutes.** Set `Quiet` and `Window` to 10 s and `MaxWait` to an hour. Session 1 announces a million /24s on 1 2 3, and they're flushed. For an hour, it then goes down at 0, 30, 60 and so on, comes up 5 s after each, and never sends a route. Call `Advance` every second.
- *Right answer:* about the cost of the first reset alone. The later ones withdraw nothing, and the incident is the same. README.md says that a route keeps about 320 bytes, and that a whole reset of a million takes 2 s.
- *What it did:* the `Advance` at 3600 took 145 s, and the process grew to 7.9 GB. Every other session's calls have to wait for that `Advance`.

| `Quiet` | `MaxWait` | Resets | Longest `Advance` | Peak memory |
|-|-|-|-|-|
| 10 s | 1 h | just one | 1.2 s | 1.4 GB |
| 10 s | 1 h | every 30 s | 145 s | 7.9 GB |
| 30 s | 1 h | every 40 s | 97 s | 6.2 GB |
| 70 s | 1 h | every 80 s | 38 s | 3.8 GB |
| 10 s | 10 min | every 30 s | 13 s | 2.4 GB |
| 70 s | 10 min (the defaults) | every 30 s | 4.5 s | 1.7 GB |

**2. Running out of memory in `Advance` can kill the whole collector.** Start a Go caller under `ulimit -d 614400`, which is 600 MB. At 0, announce 8,000 /24s in one call, on a path of 1, 2 and then 3 repeated 7,998 times. That's accepted, and fits in one extended BGP message. Advance to 200.
- *Right answer:* the incident, or `ErrAborted`. README.md says that if memory ran out, "that condenser would be lost, but not the process".
- *What it did:* Go's `fatal error: runtime: out of memory`, inside `Advance`, and exit code 2. It also died at 700 and 800 MB. At 500 MB it gave `ErrAborted`, and at 1,000 MB the incident.
- With paths of 3 to 100 entries, the process survived every limit that was tried. So this may take a hostile session, and it may be the promise that's too wide.

### For the owner to decide
Each of these was run. They follow the written rules, but could hurt a user.
1. **One `Down` can make an incident for every block.** This is the ticket's case 6 with a real table. A session of 100,000 routes goes down at 0, comes up at 80, sends its table at 90 and goes down at 140. That makes 100,001 incidents. The first names the session and lists no block. Each of the others lists one block, and has no change and no candidate. NOTES.md asks for this, but the spec asks for "a few incidents".
2. **One failed link often comes with an incident that suspects a healthy one.** When a link fails, routes that never used it can move too. Of the 3,421 failures above, 749 made more than one incident. In 473, an incident left the failed link out, and its first candidate was the loss of a healthy link. In 12 of those, that link had no other routes on it, which is just how a real failure looks. Twice, no incident named the failed link though most changes had lost it (98 of 154, and 88 of 112). That's README.md's limit of nine in ten.
3. **Padding isn't limited, so a limit on a session's routes hardly bounds its memory.** The 8,000 routes in bug 2 took 255 MB at once, which is 100 times README.md's figure for short paths, and the process peaked at 772 MB. README.md's only advice for a session that you don't trust is to limit its routes.
4. **A collector that runs `go mod vendor` can't be built.** The vendored package gets libchurn.a but none of the C files beside it, so the build stops at `churn.h: No such file or directory`. README.md's `replace` works without vendoring.
