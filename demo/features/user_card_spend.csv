id,time,value
u1,2026-02-27T08:00:00Z,18.20
u1,2026-03-01T10:00:00Z,42.50
u1,2026-03-01T12:05:00Z,990.00
u2,2026-02-10T16:00:00Z,7.00
u1,2026-03-08T20:00:00Z,12.75
