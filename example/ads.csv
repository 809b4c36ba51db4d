id,advertiser,category,width,depth,section,page,column,top
101,Harbor Bank,banks,6,2,,A1,1,19
102,Ace Ford,cars,3,10.5,,A2,1,10.5
103,Bayside Toyota,cars,3,7,,A3,4,14
104,Miller Chevrolet,cars,4,10,News,,,
105,Valley Credit Union,banks,3,5,News,,,
106,FreshWay,grocers,6,10.5,,,,
107,Corner Market,grocers,3,8,,,,
108,Bo's Diner,restaurants,2,4,,,,
109,Thai Garden,restaurants,2,3,,,,
110,Lakeview Dental,,2,5,News,,,
111,Hart Hardware,,3,6,,,,
112,Pine Florist,,1,3,,A3,,
113,Fleet Feet,sporting goods,3,5,Sports,,,
114,The Tackle Box,sporting goods,2,4,Sports,,,
115,Ace Ford,cars,2,6,Sports,,,
116,County Fair,,6,22,,,,
117,Rialto Cinema,,2,3.5,,,,
