dummy plan bf63f735
{"pages":[{"label":{"letter":"A","number":1},"section":"News","columns":6,"depth":2100,"flag":0},{"label":{"letter":"A","number":2},"section":"News","columns":6,"depth":2100,"flag":0}],"ads":[{"id":"1","spot":{"page":1,"rect":{"left":0,"right":3,"top":1600,"bottom":2100}}},{"id":"2","spot":{"page":1,"rect":{"left":3,"right":5,"top":0,"bottom":2100}}}],"stories":[{"slug":"flood","parts":[{"page":0,"legs":[{"left":0,"right":1,"top":0,"bottom":300},{"left":1,"right":2,"top":0,"bottom":300}],"length":600}]}]}
