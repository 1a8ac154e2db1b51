10:00:00 @start role=follower
10:00:07 election timer fired
10:00:07 @recv m1 from c
10:00:08 @set role=leader term=2
