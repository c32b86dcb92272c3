time,guest,party,ability,place,name
08:59:00,1,1,blue,station,Base
08:59:00,1,1,blue,home,
