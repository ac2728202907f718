ended,finished,added
2026-07-31,7,2
2026-08-14,5,4
2026-08-28,9,3
2026-09-11,6,1
2026-09-25,4,6
2026-10-09,8,2
2026-10-23,7,3
2026-11-06,3,5
2026-11-20,10,4
2026-12-04,6,2
2026-12-18,8,5
2027-01-01,7,1
