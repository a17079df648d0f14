id,time,value
u1,2026-02-20T00:00:00Z,0
u1,2026-03-02T00:00:00Z,3
