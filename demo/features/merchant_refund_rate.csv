id,time,value
m1,2026-03-01T00:00:00Z,0.02
m2,2026-03-09T00:00:00Z,0.11
