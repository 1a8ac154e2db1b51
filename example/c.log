10:00:00 @start role=follower
10:00:05 @recv m1 from a
10:00:06 @send m1 vote for b
