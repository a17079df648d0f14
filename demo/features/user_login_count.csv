id,time,value
u1,2026-03-01T11:58:00Z,14
u2,2026-03-02T07:00:00Z,1
u2,2026-03-02T10:00:00Z,2
