time,guest,party,ability,place,name
08:58:00,1,1,blue,station,Foot
08:58:00,1,1,blue,main lane,Valley
09:00:00,1,1,blue,chair,Valley
09:04:30,1,1,blue,station,Mid
09:04:30,1,1,blue,main lane,Upper
09:05:00,1,1,blue,chair,Upper
09:09:30,1,1,blue,station,Top
09:09:30,1,1,blue,run,Easy
09:13:30,1,1,blue,station,Mid
09:13:30,1,1,blue,main lane,Upper
09:14:00,1,1,blue,chair,Upper
09:16:00,2,2,blue,station,Foot
09:16:00,2,2,blue,home,
09:18:30,1,1,blue,station,Top
09:18:30,1,1,blue,run,Easy
09:22:30,1,1,blue,station,Mid
09:22:30,1,1,blue,main lane,Valley down
09:23:00,1,1,blue,chair,Valley down
09:27:30,1,1,blue,station,Foot
09:27:30,1,1,blue,home,
