time,guest,party,ability,place,name
09:00:00,1,1,blue,station,Village
09:00:00,1,1,blue,run,Down
09:01:00,2,2,blue,station,Village
09:01:00,2,2,blue,run,Down
09:03:30,1,1,blue,station,Bowl
09:03:30,1,1,blue,main lane,Lower
09:04:30,2,2,blue,station,Bowl
09:04:30,2,2,blue,main lane,Lower
09:05:00,1,1,blue,chair,Lower
09:07:00,2,2,blue,chair,Lower
09:07:30,1,1,blue,station,Mid
09:07:30,1,1,blue,main lane,Upper
09:09:30,2,2,blue,station,Mid
09:09:30,2,2,blue,stranded,Mid
09:10:00,1,1,blue,chair,Upper
09:13:00,1,1,blue,station,Village
09:13:00,1,1,blue,home,
