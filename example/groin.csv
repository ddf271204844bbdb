transect,year,position,uncertainty
groin,1938,386.0,10
groin,1955,348.5,7
groin,1972,317.2,5
groin,1979,302.6,4
groin,1980,299.1,4
groin,1988,297.9,4
groin,1998,292.0,2.5
groin,2006,290.1,1.5
groin,2014,286.2,1
groin,2022,283.3,0.7
