Neck: 2 days from seed 1, with the same guests under each plan

An average day (a wasted seat left empty while someone was waiting)
Plan   Filled  Empty seats  Wasted seats  Wait  Rides per guest  Stranded
today     40%           48            14   2.3              2.0       0.0
share     40%           48             0   2.3              2.0       0.0

Mean wait, in minutes
Lift   today  share
Lower    4.5    2.5
Upper    0.0    2.0

Compared with "today"
share: Doesn't clearly fill chairs. Merely moves the queues.
  Shorter waits at Lower
  Longer waits at Upper
