kind,from,to,announced
break,2027-02-06,2027-02-19,2026-11-02
freeze,2027-03-22,2027-04-11,2027-01-05
