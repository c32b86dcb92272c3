Last link: 2 days from seed 1, with the same guests under each plan

An average day (a wasted seat left empty while someone was waiting)
Plan        Filled  Empty seats  Wasted seats  Wait  Rides per guest  Stranded
join-up        32%          132            13   4.4              1.6      17.5
own-chairs     26%          158            33   6.8              1.4      23.5
attendant      38%          116             5   3.2              1.8      10.0
same           32%          132            13   4.4              1.6      17.5

Mean wait, in minutes
Lift   join-up  own-chairs  attendant  same
Lower      7.0         9.6        5.5   7.0
Upper      0.0         0.0        0.0   0.0

Compared with "join-up"
own-chairs: Doesn't clearly fill chairs. Makes no clear difference to the queues.
  More guests were stranded (47 against 35 in all), but that may be luck
attendant: Doesn't clearly fill chairs. Makes no clear difference to the queues.
  Fewer guests were stranded (20 against 35 in all), but that may be luck
same: Doesn't clearly fill chairs. Makes no clear difference to the queues.
