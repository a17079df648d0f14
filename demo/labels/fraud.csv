user_id,merchant_id,label_time,label
u1,m1,2026-03-01T12:00:00Z,1
u2,m1,2026-03-02T09:30:00Z,0
u1,m2,2026-03-09T18:00:00Z,0
