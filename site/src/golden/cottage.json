{"name":"Rose Cottage","channel_count":24,"rooms":[{"id":1,"name":"Kitchen","floor":"ground","lamps":[{"id":2,"name":"Pendant","marks":[[0,false],[1,true],[2,true],[3,true],[4,false],[5,false],[6,false],[7,true],[8,false],[9,false]],"retests":[]},{"id":3,"name":"Spot","marks":[[0,true],[1,true],[2,false],[3,true],[4,false],[5,false],[6,false],[7,false],[8,false],[9,false]],"retests":[{"on":[1],"is_lit":true}]}]},{"id":4,"name":"Loft","floor":"attic","lamps":[{"id":5,"name":"Bulb","marks":[[0,false],[1,false],[2,false],[3,false],[4,false],[5,false],[6,false],[7,false],[8,false],[9,false]],"retests":[]}]}]}
