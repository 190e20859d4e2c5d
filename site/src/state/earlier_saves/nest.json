{"eggs":[{"name":"Miki","wiring":{"genes":[{"urge":6,"weights":[0,1,-1,0,0,0,-1,0]},{"urge":-9,"weights":[1,0,0,0,2,1,0,0]},{"urge":1,"weights":[-2,0,0,0,0,1,2,0]},{"urge":22,"weights":[0,0,-2,0,0,-2,0,-1]},{"urge":7,"weights":[0,0,0,0,0,-1,-1,1]},{"urge":-4,"weights":[1,1,0,0,0,0,0,0]},{"urge":-3,"weights":[0,0,2,-2,0,2,0,0]},{"urge":-6,"weights":[0,0,0,2,2,-1,0,0]}]},"lineage":{"parents":[],"generation":1,"is_gift":false}},{"name":"Jumble","wiring":{"genes":[{"urge":3,"weights":[0,-1,0,0,1,0,0,0]},{"urge":-14,"weights":[0,0,0,1,2,0,2,0]},{"urge":1,"weights":[0,1,0,0,-1,0,1,0]},{"urge":6,"weights":[0,0,0,0,-1,0,-1,1]},{"urge":8,"weights":[-1,0,1,-1,0,0,0,0]},{"urge":6,"weights":[0,-2,0,0,0,0,0,1]},{"urge":-1,"weights":[0,0,2,0,0,0,0,-1]},{"urge":8,"weights":[1,0,0,0,0,-2,0,0]}]},"lineage":{"parents":[],"generation":1,"is_gift":false}},{"name":"Zubo","wiring":{"genes":[{"urge":14,"weights":[0,-1,0,0,-1,0,0,-1]},{"urge":-10,"weights":[1,0,0,0,0,2,1,0]},{"urge":-2,"weights":[1,0,0,0,0,0,1,0]},{"urge":6,"weights":[-2,2,0,0,0,0,0,-1]},{"urge":-2,"weights":[0,1,0,0,0,1,0,0]},{"urge":0,"weights":[0,0,1,1,0,0,-1,0]},{"urge":-2,"weights":[0,0,-1,1,0,2,0,0]},{"urge":-10,"weights":[0,1,2,0,0,1,0,0]}]},"lineage":{"parents":[],"generation":1,"is_gift":false}}],"creatures":[{"id":1,"name":"Miki","adult":{"wiring":{"genes":[{"urge":6,"weights":[0,1,-1,0,0,0,-1,0]},{"urge":-9,"weights":[1,0,0,0,2,1,0,0]},{"urge":1,"weights":[-2,0,0,0,0,1,2,0]},{"urge":22,"weights":[0,0,-2,0,0,-2,0,-1]},{"urge":7,"weights":[0,0,0,0,0,-1,-1,1]},{"urge":-4,"weights":[1,1,0,0,0,0,0,0]},{"urge":-3,"weights":[0,0,2,-2,0,2,0,0]},{"urge":-6,"weights":[0,0,0,2,2,-1,0,0]}]},"touches":[[null,null,null,null,null,null,null,null],[null,null,null,null,null,null,null,null],[null,null,null,null,null,null,null,null],[null,null,null,null,null,null,null,null],[null,null,null,null,null,null,null,null],[null,null,null,null,null,null,null,null],[null,null,null,null,null,null,null,null],[null,null,null,null,null,null,null,null],[null,null,null,null,null,null,null,null],[null,null,null,null,null,null,null,null],[null,null,null,null,null,null,null,null],[null,null,null,null,null,null,0,null],[null,null,null,null,null,null,0,null],[null,null,null,null,null,null,0,null],[null,null,null,null,null,null,0,null]]},"lineage":{"parents":[],"generation":1,"is_gift":false},"care":{"food":1163000,"rest":1200000},"kept_at":1803891600000},{"id":2,"name":"Jumble","adult":{"wiring":{"genes":[{"urge":3,"weights":[0,-1,0,0,1,0,0,0]},{"urge":-14,"weights":[0,0,0,1,2,0,2,0]},{"urge":1,"weights":[0,1,0,0,-1,0,1,0]},{"urge":6,"weights":[0,0,0,0,-1,0,-1,1]},{"urge":8,"weights":[-1,0,1,-1,0,0,0,0]},{"urge":6,"weights":[0,-2,0,0,0,0,0,1]},{"urge":-1,"weights":[0,0,2,0,0,0,0,-1]},{"urge":8,"weights":[1,0,0,0,0,-2,0,0]}]},"touches":[]},"lineage":{"parents":[],"generation":1,"is_gift":false},"care":{"food":1163000,"rest":1200000},"kept_at":1803891600000},{"id":3,"name":"Zubo","adult":{"wiring":{"genes":[{"urge":14,"weights":[0,-1,0,0,-1,0,0,-1]},{"urge":-10,"weights":[1,0,0,0,0,2,1,0]},{"urge":-2,"weights":[1,0,0,0,0,0,1,0]},{"urge":6,"weights":[-2,2,0,0,0,0,0,-1]},{"urge":-2,"weights":[0,1,0,0,0,1,0,0]},{"urge":0,"weights":[0,0,1,1,0,0,-1,0]},{"urge":-2,"weights":[0,0,-1,1,0,2,0,0]},{"urge":-10,"weights":[0,1,2,0,0,1,0,0]}]},"touches":[]},"lineage":{"parents":[],"generation":1,"is_gift":false},"care":{"food":1163000,"rest":1200000},"kept_at":1803891600000}],"next_id":4,"counted_until":1803891637000,"sung_until":[]}