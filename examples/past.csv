milestone,as_of,items_left,reached
Sign-in,2026-08-28,12,2026-10-23
Balances,2026-10-09,11,2026-12-04
Statements,2026-11-06,13,2026-12-18
Staff pilot,2026-12-04,17,
