# Notes

## Open questions about the spec
None.

## Rules that must always hold
1. Each settled change, and each flap, belongs to exactly one incident. None is lost, and none is reported twice.
2. Announcing an identical path again is never a change.
3. A link is suspected of failing only if every route in that incident used it before and no longer does. "No longer does" speaks of the route's settled path, so a route may already have announced the link again, and be waiting to settle on it.
4. The paths that a route only tries on its way are never reported, unless its wait is cut short by `MaxWait`, a flush or a stamp from ahead.
5. No route waits beyond `MaxWait`, even if its session is loading. If `MaxWait` runs out less than `Quiet` after the route's own last update, it's always reported, as a flap or as a change that's marked as flapping, and no other route is reported in those ways. Being held isn't an update.
6. A block is never called unreachable while some session has a route to it, which means a settled path, or an announcement as its last word on the block. An incident speaks of the time that it finished, however late it's collected.
7. Flickering can't put off a block's listing. A block that the incidents have left as reachable is listed at the moment that it has no route, unless one of its changes is waiting for an incident that will look at it again. One call makes at most one incident for the blocks that it lists by withdrawing their last tried routes.
8. A block is on the list of outages at most once, and only if an incident has listed it. It's never missing from that list unless somebody has announced it since. Asking for the list changes nothing.
9. An incident names a session only if every change in it is that session's own, of that kind, and every such change is in an incident that does.
10. Down, and the down within an up, leaves the session no announced route, and touches no other session's. One session's loading never holds another's routes.
11. However often a session resets, its routes cost about what one reset costs. Neither memory nor the longest `Advance` grows with the number of resets.

## Other rules
- A route's first announcement is a change, from no path to a path.
- An update that repeats the session's last word on a block does nothing to that route, and nor does withdrawing one that was never announced. It doesn't put off settling, isn't counted, and isn't the route's last update. So withdrawing what a down has withdrawn leaves the change the session's own, and a route that a complete table left out stays ordinary even if the session goes down again before it settles.
- A link has no direction. A route that goes from 1–2 to 2–1 still uses that link, so it's not suspected.
- Between causes of equal weight, a lost link comes before a gained one, and then the lower network numbers come first.
- A change that shares no cause with another is an incident of its own, however small.
- A change or a flap that comes exactly one window after an incident's first is too late for it.
- Incidents that finish together come oldest change first, and one of flaps comes last. But a cut incident's two parts stay next to each other, even if another, such as a session's, has an older change than the second part.
- Every incident with a change to an unreachable block lists it, so a block can be listed more than once.
- If tried routes kept a block off a list, a route that's first tried after that list puts its listing off until it too is withdrawn.
- An IPv4 block and its IPv4-mapped IPv6 spelling are different blocks. The length counts from the start of the IPv6 address, so ::ffff:192.0.2.0/24 is the block ::/24, and a Go caller should `Unmap` such an address first.
- Of several bad arguments, the replay names the first. A bare `--` isn't one, and just ends the options.
