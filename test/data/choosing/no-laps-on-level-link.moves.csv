time,guest,party,ability,place,name
08:58:00,1,1,blue,station,Foot
08:58:00,1,1,blue,main lane,Up
09:00:00,1,1,blue,chair,Up
09:04:30,1,1,blue,station,West
09:04:30,1,1,blue,main lane,Over
09:05:00,1,1,blue,chair,Over
09:09:30,1,1,blue,station,East
09:09:30,1,1,blue,run,East run
09:13:30,1,1,blue,station,Foot
09:13:30,1,1,blue,main lane,Up
09:14:00,1,1,blue,chair,Up
09:18:30,1,1,blue,station,West
09:18:30,1,1,blue,run,West run
09:22:30,1,1,blue,station,Foot
09:22:30,1,1,blue,home,
