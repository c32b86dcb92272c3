time,guest,party,ability,place,name
08:58:00,1,1,blue,station,Foot
08:58:00,1,1,blue,main lane,Up
09:00:00,1,1,blue,chair,Up
09:04:30,1,1,blue,station,Top
09:04:30,1,1,blue,run,Easy
09:08:30,1,1,blue,station,Mid
09:08:30,1,1,blue,main lane,Down
09:09:00,1,1,blue,chair,Down
09:13:30,1,1,blue,station,Foot
09:13:30,1,1,blue,main lane,Up
09:14:00,1,1,blue,chair,Up
09:18:30,1,1,blue,station,Top
09:18:30,1,1,blue,run,Easy
09:22:30,1,1,blue,station,Mid
09:22:30,1,1,blue,main lane,Down
09:23:00,1,1,blue,chair,Down
09:27:30,1,1,blue,station,Foot
09:27:30,1,1,blue,home,
