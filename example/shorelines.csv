transect,year,position,uncertainty
bluff,1938,212.4,7.5
bluff,1955,207.9,5
bluff,1972,196.1,4
bluff,1988,181.0,3
bluff,2004,159.8,1.5
bluff,2021,132.3,0.5
groin,1955,148.0,5
groin,1972,112.5,4
groin,1988,101.2,3
groin,2004,94.6,1.5
groin,2012,94.1,1
groin,2021,93.0,0.5
spit,1955,96.3,5
spit,1988,81.5,3
spit,2004,72.0,1.5
spit,2004,74.1,3
spit,2021,65.2,0.5
inlet,1988,40.2,3
inlet,2004,37.7,1.5
inlet,2021,31.0,0.5
