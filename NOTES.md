# Notes

## Open questions about the spec
None.

## Rules that must always hold
1. Each settled change, and each flap, belongs to exactly one incident. None is lost, and none is reported twice.
2. Announcing an identical path again is never a change.
3. A link is suspected of failing only if every route in that incident used it before and no longer does. "No longer does" speaks of the route's settled path, so a route may already have announced the link again, and be waiting to settle on it.
4. The paths that a route only tries on its way are never reported, unless its wait is cut short by `MaxWait`, a flush or a stamp from ahead. No route waits beyond `MaxWait`, even if its session is loading. If `MaxWait` runs out less than `Quiet` after the route's own last update, it's always reported, as a flap or as a change that's marked as flapping, and no other route is reported in those ways. Being held isn't an update, so a held route that `MaxWait` finds quiet on its old path stays silent.
5. A block is never called unreachable while some session has a route to it, and flickering can't put off its listing. A session has a route if it has a settled path, or its last word on the block was an announcement. A block that the incidents have left as reachable, and that has no route, is listed at once, unless one of its changes is waiting for an incident that will look at it again. An incident speaks of the time that it finished, however late it's collected.
6. An incident names a session only if every change in it is that session's own, of that kind, and every such change is in an incident that does.
7. Down, and the down within an up, leaves the session no announced route, and touches no other session's. One session's loading never holds another's routes.
8. Asking for the outages changes nothing, so it makes no difference to any incident.
9. A block is on the list of outages at most once, and only if an incident has listed it.
10. A listed block that nobody has announced since is never missing from the list of outages.
11. One call makes at most one incident for the blocks that tried routes kept off a list, and each is listed at the moment that its last tried route is withdrawn.
12. However often a session resets, its routes cost about what one reset costs. Neither memory nor the longest `Advance` grows with the number of resets.

## Other rules
- A link has no direction. A route that goes from 1–2 to 2–1 still uses that link, so it's not suspected.
- A route's first announcement is a change, from no path to a path.
- A block is unreachable for the whole exchange, when no session has a route to that exact block. A larger block that covers it doesn't count.
- A repeated announcement or withdrawal doesn't put off a route's settling, and isn't counted among its updates. Nor is it the route's last update, so withdrawing a route that a down has withdrawn leaves the change the session's own.
- Withdrawing a route that was never announced does nothing.
- A down doesn't withdraw a route twice. So a route that a complete table left out stays an ordinary change, even if the session goes down again before it settles.
- An up while the session is loading withdraws what it has loaded, and gives it a whole `MaxWait` to load again. Each route's own `MaxWait` runs on.
- A change that shares no cause with another is an incident of its own, however small.
- A change or a flap that comes exactly one window after an incident's first is too late for it.
- Incidents that finish together come oldest change first, but a cut incident's two parts stay next to each other, even if another, such as a session's, has an older change than the second part.
- If incidents of changes and one of flaps finish at the same moment, the flaps come last.
- A route that goes quiet just as `MaxWait` runs out hasn't flapped.
- Between causes of equal weight, a lost link comes before a gained one, and then the lower network numbers come first.
- Every incident with a change to an unreachable block lists it, so a block can be listed more than once.
- If tried routes kept a block off a list, a route that's first tried after that list puts its listing off until it too is withdrawn. If any route to the block settles on a path, there's no such listing, and that route's changes tell of the block.
- A flickering route that `MaxWait` finds announced has a settled path, and so counts as a route until a withdrawal settles.
- A block joins the list of outages when an incident lists it, with the time that the incident finished, collected or not. It keeps that time until a later incident has a change to it and doesn't list it. A flap isn't a change, so it takes no block off.
- An outage keeps its time across a flush, though the clock starts afresh. So that time may be later than the next call's stamp, and a listing at an earlier time doesn't replace it.
- The replay refuses a feed, and prints no incidents, if a line after the starting tables is stamped more than 70 s before an earlier one of those lines.
- The replay refuses an option that it doesn't know, and any argument that isn't an option, so that a misspelled `-outages` can't pass for an empty list. It names the first such mistake. A bare `--` just ends the options, as usual.
- An IPv4 block and its IPv4-mapped IPv6 spelling are different blocks. The length counts from the start of the IPv6 address, so ::ffff:192.0.2.0/24 is the block ::/24, and a Go caller should `Unmap` such an address first.
