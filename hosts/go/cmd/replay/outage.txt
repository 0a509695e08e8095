# Two members, AS64501 and AS64502, reach two customers through the link AS64510-AS64520.
0 announce 1 192.0.2.0/24,2001:db8::/32 64501 64510 64520 64531
0 announce 2 192.0.2.0/24,2001:db8::/32 64502 64510 64520 64531
0 announce 1 198.51.100.0/24 64501 64510 64520 64532
0 announce 2 198.51.100.0/24 64502 64510 64520 64532
0 announce 1 203.0.113.0/24 64501 64510 64540
loaded

# The link fails. Each member first tries the other's stale path.
1000 announce 1 192.0.2.0/24,2001:db8::/32 64501 64502 64510 64520 64531
1000 announce 1 198.51.100.0/24 64501 64502 64510 64520 64532
1002 announce 2 192.0.2.0/24,2001:db8::/32 64502 64501 64510 64520 64531
1002 announce 2 198.51.100.0/24 64502 64501 64510 64520 64532

# Meanwhile an unrelated route is repeated, and then blinks.
1010 announce 1 203.0.113.0/24 64501 64510 64540
1015 withdraw 1 203.0.113.0/24
1020 announce 1 203.0.113.0/24 64501 64510 64540

# AS64531 has another provider, and AS64532 doesn't.
1030 announce 1 192.0.2.0/24,2001:db8::/32 64501 64511 64531
1031 withdraw 1 198.51.100.0/24
1033 announce 2 192.0.2.0/24,2001:db8::/32 64502 64511 64531
1035 withdraw 2 198.51.100.0/24

# An hour later, the link is mended.
4600 announce 1 192.0.2.0/24,2001:db8::/32 64501 64510 64520 64531
4600 announce 1 198.51.100.0/24 64501 64510 64520 64532
4604 announce 2 192.0.2.0/24,2001:db8::/32 64502 64510 64520 64531
4604 announce 2 198.51.100.0/24 64502 64510 64520 64532
