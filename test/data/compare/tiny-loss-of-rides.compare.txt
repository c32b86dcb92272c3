Hill: 1 day from seed 1, with the same guests under each plan

An average day (a wasted seat left empty while someone was waiting)
Plan   Filled  Empty seats  Wasted seats  Wait  Rides per guest  Stranded
share      6%           64             0   0.5              2.0       0.0
apart      4%           65             1   1.0              1.5       0.0
brief      4%           65             1   1.0              1.5       0.0

Mean wait, in minutes
Lift  share  apart  brief
East    0.5    1.0    1.0

Shifts on an average day (late and overtime in minutes)
Plan   Hours  Late  Overtime  Extra rides per hour
apart   23.0   0.0       0.0                   0.0
brief    0.5   0.0       0.0                  -2.0

A verdict takes at least two plans and two days.
