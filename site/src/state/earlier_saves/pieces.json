{"pieces":{"6a3bb0b6-8104-4b93-a81b-70cc762ab8d1":{"name":"Duet","tempo":90,"rows":[{"singer":{"id":1,"kept_at":1803891600000,"wiring":{"genes":[{"urge":6,"weights":[0,1,-1,0,0,0,-1,0]},{"urge":-9,"weights":[1,0,0,0,2,1,0,0]},{"urge":1,"weights":[-2,0,0,0,0,1,2,0]},{"urge":22,"weights":[0,0,-2,0,0,-2,0,-1]},{"urge":7,"weights":[0,0,0,0,0,-1,-1,1]},{"urge":-4,"weights":[1,1,0,0,0,0,0,0]},{"urge":-3,"weights":[0,0,2,-2,0,2,0,0]},{"urge":-6,"weights":[0,0,0,2,2,-1,0,0]}]}},"bars":[true,true,false,true,false,false,false,false,false,false,false,false,false,false,false,false,false,false,false,false,false,false,false,false,false,false,false,false,false,false,false,false],"voices":[true,true,true,true,true,true,true,true]},{"singer":{"id":2,"kept_at":1803891600000,"wiring":{"genes":[{"urge":3,"weights":[0,-1,0,0,1,0,0,0]},{"urge":-14,"weights":[0,0,0,1,2,0,2,0]},{"urge":1,"weights":[0,1,0,0,-1,0,1,0]},{"urge":6,"weights":[0,0,0,0,-1,0,-1,1]},{"urge":8,"weights":[-1,0,1,-1,0,0,0,0]},{"urge":6,"weights":[0,-2,0,0,0,0,0,1]},{"urge":-1,"weights":[0,0,2,0,0,0,0,-1]},{"urge":8,"weights":[1,0,0,0,0,-2,0,0]}]}},"bars":[false,true,true,false,false,false,false,false,false,false,false,false,false,false,false,false,false,false,false,false,false,false,false,false,false,false,false,false,false,false,false,false],"voices":[true,false,true,true,true,true,true,true]}]}}}