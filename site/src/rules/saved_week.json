{"today":"thursday","rounds":[
  {"seed":1,"moves":[{"cut":[1,2,3,4,6,7]},{"cut":[8,9,11]},{"cut":[14,15,16,17,18]},{"cut":[20,21,22,23,24,26]},{"cut":[28,29,31,32]},{"cut":[34,35,36]},"sweep"],"hinted_at":[],"best":3},
  {"seed":987654321,"moves":[{"cut":[1,2,3,5]},{"cut":[7,9,10]}],"hinted_at":[],"best":1},
  {"seed":1,"moves":[{"cut":[2,3,5,6,7]},{"cut":[9,10,11]},{"cut":[12,14,17,19,20,21]},{"cut":[24,26,27,28]},{"cut":[31,32,33]},{"cut":[36,37,39,40,41]},{"cut":[44,45,47,48,49,51]},{"cut":[53,55,56,57]},"sweep"],"hinted_at":[],"best":3},
  {"seed":987654321,"moves":[{"cut":[3,4,5,6,7]},{"cut":[9,10,12]},{"cut":[15,16,17,18]}],"hinted_at":[60,52],"best":0},
  {"seed":1,"moves":[{"cut":[1,3,5,6,7]},{"cut":[10,12,14,15,16,17]},{"cut":[19,21,22]},{"cut":[25,26,27,29,30]}],"hinted_at":[],"best":2}
]}
