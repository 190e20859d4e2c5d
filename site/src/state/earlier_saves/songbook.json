[{"wiring":{"genes":[{"urge":6,"weights":[0,1,-1,0,0,0,-1,0]},{"urge":-9,"weights":[1,0,0,0,2,1,0,0]},{"urge":1,"weights":[-2,0,0,0,0,1,2,0]},{"urge":22,"weights":[0,0,-2,0,0,-2,0,-1]},{"urge":7,"weights":[0,0,0,0,0,-1,-1,1]},{"urge":-4,"weights":[1,1,0,0,0,0,0,0]},{"urge":-3,"weights":[0,0,2,-2,0,2,0,0]},{"urge":-6,"weights":[0,0,0,2,2,-1,0,0]}]},"touches":[[null,null,null,null,null,null,null,null],[null,null,null,null,null,null,null,null],[null,null,null,null,null,null,null,null],[null,null,null,null,null,null,null,null],[null,null,null,null,null,null,null,null],[null,null,null,null,null,null,null,null],[null,null,null,null,null,null,null,null],[null,null,null,null,null,null,null,null],[null,null,null,null,null,null,null,null],[null,null,null,null,null,null,null,null],[null,null,null,null,null,null,null,null],[null,null,null,null,null,null,0,null],[null,null,null,null,null,null,0,null],[null,null,null,null,null,null,0,null],[null,null,null,null,null,null,0,null]]},{"wiring":{"genes":[{"urge":3,"weights":[0,-1,0,0,1,0,0,0]},{"urge":-14,"weights":[0,0,0,1,2,0,2,0]},{"urge":1,"weights":[0,1,0,0,-1,0,1,0]},{"urge":6,"weights":[0,0,0,0,-1,0,-1,1]},{"urge":8,"weights":[-1,0,1,-1,0,0,0,0]},{"urge":6,"weights":[0,-2,0,0,0,0,0,1]},{"urge":-1,"weights":[0,0,2,0,0,0,0,-1]},{"urge":8,"weights":[1,0,0,0,0,-2,0,0]}]},"touches":[]},{"wiring":{"genes":[{"urge":14,"weights":[0,-1,0,0,-1,0,0,-1]},{"urge":-10,"weights":[1,0,0,0,0,2,1,0]},{"urge":-2,"weights":[1,0,0,0,0,0,1,0]},{"urge":6,"weights":[-2,2,0,0,0,0,0,-1]},{"urge":-2,"weights":[0,1,0,0,0,1,0,0]},{"urge":0,"weights":[0,0,1,1,0,0,-1,0]},{"urge":-2,"weights":[0,0,-1,1,0,2,0,0]},{"urge":-10,"weights":[0,1,2,0,0,1,0,0]}]},"touches":[]}]