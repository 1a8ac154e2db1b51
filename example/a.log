10:00:00 @start role=follower
10:00:01 @set role=leader term=1
10:00:02 @send m1 heartbeat
10:00:03 @set role=follower
