time,guest,party,ability,place,name
08:59:00,1,1,blue,station,Base
08:59:00,1,1,blue,main lane,Lower
09:00:00,1,1,blue,chair,Lower
09:04:30,1,1,blue,station,Mid
09:04:30,1,1,blue,main lane,Upper
09:05:00,1,1,blue,chair,Upper
09:10:00,1,1,blue,station,Top
09:10:00,1,1,blue,run,Home
09:20:00,1,1,blue,station,Base
09:20:00,1,1,blue,home,
