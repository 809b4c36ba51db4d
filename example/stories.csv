slug,length,priority,section,page,jump_after
flood,62,1,News,A1,36
budget,40,2,News,A1,22
mayor,28,2,News,A1,18
schools,34,3,News,A1,
bridge,26,3,News,,
trial,38,3,News,,
police log,14,4,News,,
library,18,4,News,,
obituaries,30,4,News,A5,
weather,12,4,News,A2,
farm prices,22,5,News,,
zoning,45,6,News,,
bake sale,5,7,News,,
editorial,30,2,Opinion,,
letters,42,3,Opinion,,
column,24,4,Opinion,,
playoffs,70,1,Sports,B1,45
coach,36,2,Sports,B1,24
swimming,28,3,Sports,,
scores,64,3,Sports,,
wrestling,24,4,Sports,,
outdoors,32,5,Sports,,
bowling,16,6,Sports,,
youth soccer,20,6,Sports,,
