Emptier: 2 days from seed 1, with the same guests under each plan

An average day (a wasted seat left empty while someone was waiting)
Plan     Filled  Empty seats  Wasted seats  Wait  Rides per guest  Stranded
held        67%           56            54  12.6              1.1       0.0
staffed     50%          116           110  12.9              1.2       0.0

Mean wait, in minutes
Lift  held  staffed
East  12.6     12.9

Shifts on an average day (late and overtime in minutes)
Plan     Hours  Late  Overtime  Extra rides per hour
staffed    0.2   0.0       0.0                     -

Compared with "held"
staffed: Leaves chairs emptier. Makes no clear difference to the queues.
