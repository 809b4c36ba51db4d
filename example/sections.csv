section,pages,columns,depth,flag,open
News,A1,6,21,2.5,yes
News,A2-A5,6,21,,
Opinion,A6,5,21,1,yes
Sports,B1,6,21,1.5,
Sports,B2-B4,6,21,,
