time,guest,party,ability,place,name
08:59:00,1,1,blue,station,Base
08:59:00,1,1,blue,main lane,"West, ""old"""
09:00:00,1,1,blue,chair,"West, ""old"""
09:09:00,1,1,blue,station,Top
09:09:00,1,1,blue,run,Home
09:19:00,1,1,blue,station,Base
09:19:00,1,1,blue,home,
