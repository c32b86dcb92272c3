Alp Sura: 10 days from seed 1, with the same guests under each plan

An average day (a wasted seat left empty while someone was waiting)
Plan               Filled  Empty seats  Wasted seats  Wait  Rides per guest  Stranded
today                 49%       26,139        24,184  14.9             10.1       0.0
singles-at-sattel     58%       21,168        17,530  10.4             11.8       0.0
singles               72%       14,321         8,710   4.8             14.6       0.0
attendants            80%        9,969         1,196   2.3             16.2       0.0
peak                  67%       16,866        12,951   6.0             13.8       0.0

Mean wait, in minutes
Lift            today  singles-at-sattel  singles  attendants  peak
Dorfbahn         15.3               12.7      2.9         1.5   4.7
Sattel-Express   15.7                5.6      3.8         2.3   5.4
Hornlift         10.1                8.5      3.1         1.3   4.3
Seelift          16.5               23.0     16.2         7.2  14.1

Shifts on an average day (late and overtime in minutes)
Plan        Hours  Late  Overtime  Extra rides per hour
attendants   28.5   0.0       0.0                 534.4
peak          8.1   0.0       3.2                1146.7

Compared with "today"
singles-at-sattel: Fills chairs. Shortens the queues overall, but moves some of them.
  Shorter waits at Dorfbahn, Sattel-Express, Hornlift
  Longer waits at Seelift
singles: Fills chairs. Shortens the queues.
  Shorter waits at Dorfbahn, Sattel-Express, Hornlift
attendants: Fills chairs. Shortens the queues.
  Shorter waits at Dorfbahn, Sattel-Express, Hornlift, Seelift
peak: Fills chairs. Shortens the queues.
  Shorter waits at Dorfbahn, Sattel-Express, Hornlift, Seelift
