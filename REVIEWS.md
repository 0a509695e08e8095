# Reviews

## 2027-01-09, at 769593b
Two small bugs. Times are in seconds, with the default settings, and Y is 198.51.100.0/24.

### What was tried
All of it went through a release build and the Go package.
- A second model, written for this review, on 30,000 drawn feeds of 150 calls, with many ties, late stamps, resets, flushes, odd blocks and the largest numbers. All 1.7 million incidents matched, and so did the outages after every call.
- Twelve shapes of table, at 100,000 and 400,000 routes, each loaded, moved and lost. No step took over 3.3 s. Also 120 resets of a session of 100,000 routes, whose memory stayed level, and 160,000 condensers made and closed by eight goroutines.
- 1.2 million blocks lost for good. Their memory is as README.md says.
- A link of 100,000 routes that fails over 30, 180 and 600 s. That made 1, 3 and up to 21 incidents, and each named the link, though not always first.
- The replay, with odd arguments, CR LF, negative and huge stamps, a cut file and two recordings joined.

### Bugs
**1. A reset that README.md says is silent can report a session down and its blocks unreachable.** Give the replay this:

    0 announce 1 198.51.100.0/24 1 3 8
    loaded
    0 down 1
    30 up 1
    40 announce 1 198.51.100.0/24 1 3 8
    300 complete 1
    360 down 1
    390 up 1
    700 announce 1 198.51.100.0/24 1 3 8
    710 complete 1

- *Right answer:* no incident. "Follow a session" promises none if the session is up within 70 s of the down, and has sent the same table within 530 s of it. These two resets take 30 and 40 s, and 30 and 340 s. Each alone prints nothing.
- *What it did:* it printed `session 1 went down` with Y unreachable, and then `session 1 came up`. Likewise, withdrawing Y at 0 and announcing it at 1, then down at 70, up at 100, Y at 590 and complete at 595, prints a flap.
- Both answers fit rule 4 in NOTES.md, so it may be the promise that's wrong.

**2. The replay ignores a misplaced or misspelled `-outages`, which then passes for an empty list.** The feed is `0 announce 1 198.51.100.0/24 1 3 8`, `loaded` and `0 withdraw 1 198.51.100.0/24`, on standard input. Run `replay outages`, `replay –outages` (a pasted en dash), `replay - -outages` or `replay feed.txt -bogus`.
- *Right answer:* a refusal, or the list where it was asked for. NOTES.md says that an unknown option is refused "so that a misspelled `-outages` can't pass for an empty list".
- *What it did:* each printed the incident and no `still unreachable` line, and exited with 0. `replay -outages feed.txt`, with nothing on standard input, printed nothing and exited with 0.

### For the owner to decide
Each of these was run. They follow the written rules, but could hurt a user.
1. **A block leaves the list as soon as it's announced,** and not at a later incident as the ticket says. This is the open question in NOTES.md. With Y out since 130, an announcement at 1000 empties the list, and a withdrawal at 1001 brings back "since 130". If Y is then up for 59 s of every minute for a day, it shows 1,440 times, always "since 130".
2. **A block that's dark 98% of the time may never be on the list.** Y is withdrawn at 0, 60, 120 and so on for a day, and announced 59 s after each. There are 143 incidents, of flaps, but the list is empty at every second. A status page that reads only the list shows nothing wrong.
3. **One stamp from far ahead leaves a false time on the list, even after `Flush` recovers.** Another session's update is stamped 1,000,000,000, and Y is withdrawn at 10. `Advance` gives `ErrClockAhead`, and `Outages` an empty list with no error. After the flush, Y is out "since 1,000,000,130", and keeps that until it comes back.
4. **The replay doesn't check the order of lines before `loaded`, though they now feed the list.** `5000 announce 2 192.0.2.0/24 5 9`, then Y announced at 0 and withdrawn at 1000, then `loaded`, prints no outage and exits with 0. In order of time, it prints Y since 1130. Without `loaded`, it's refused.
5. **A hostile session can stall the condenser for nearly four times as long as README.md says.** Its case of 15,000 routes took 14 s here. Moving them to a second path of 255 networks, while a short route changes on each link of both paths, took 52 s.
6. **A block that's replaced by its two halves is "still unreachable" for good,** though every address in it can be reached. Withdraw Y and announce both its /25s. The exact-block rule used to cost one line in an incident, and now leaves a lasting entry that no call can clear.
7. **The replay can't tell a damaged recording.** A last line that's cut from `1 3 8` to `1 3` blames the link 3-8. If two recordings are joined, the second `loaded` drops the first's incidents without a word.
