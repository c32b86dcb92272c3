time,guest,party,ability,place,name
09:40:00,1,1,blue,station,Village
09:40:00,1,1,blue,run,Down
09:44:00,1,1,blue,station,Bowl
09:44:00,1,1,blue,main lane,Car
09:56:00,2,2,blue,station,Village
09:56:00,2,2,blue,home,
10:00:00,1,1,blue,chair,Car
10:06:00,1,1,blue,station,Village
10:06:00,1,1,blue,home,
