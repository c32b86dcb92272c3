Put off: 2 days from seed 1, with the same guests under each plan

An average day (a wasted seat left empty while someone was waiting)
Plan   Filled  Empty seats  Wasted seats  Wait  Rides per guest  Stranded
share     50%           30             0   1.5              1.0       0.0
apart     33%           48            42   5.5              0.8       0.0
held      50%           30            14   2.8              1.0       0.0

Mean wait, in minutes
Lift  share  apart  held
East    1.5    5.5   2.8

Compared with "share"
apart: Leaves chairs emptier. Lengthens the queues overall.
  Longer waits at East
  More guests got no ride (12 against 0 in all)
held: Doesn't clearly fill chairs. Lengthens the queues overall.
  Longer waits at East
