{"desk":{"works":{"road":{"name":"Short road","supervisor":"+254700","stretches":[{"from_km":0.000,"to_km":0.200,"loads":3,"has_diversion":false,"half_width":false},{"from_km":1.000,"to_km":1.200,"loads":2,"has_diversion":false,"half_width":false}],"junctions":[{"name":"Town","km":0.000}],"villages":[],"pits":[{"name":"Pit","km":0.000,"loads":3}],"water_points":[{"name":"Dam","km":0.000}],"crews":[{"name":"G1","machine":"grader","phone":"+254710","km":0.000},{"name":"T1","machine":"tipper","phone":"+254711","km":0.000},{"name":"T2","machine":"tipper","phone":"+254712","km":0.000},{"name":"W1","machine":"bowser","phone":"+254713","km":0.000},{"name":"R1","machine":"roller","phone":"+254714","km":0.000}],"hours":{"start":7,"end":17,"utc_offset":-5},"pace":{"truck_kph":25,"grader_kph":15,"roller_kph":6,"load_minutes":10,"tip_minutes":5,"fill_minutes":20,"shape_minutes_per_km":120,"spread_minutes_per_km":120,"water_minutes_per_km":60,"roll_minutes_per_km":120,"drying_minutes":120,"reply_minutes":15,"give_up_minutes":1200}},"stages":["untouched","finished"],"units":[{"km":1.000,"has_water":false,"is_down":false},{"km":0.000,"order":{"number":11,"job":"stockpile","to":0.000,"due":"2027-01-09T13:22:08.687143Z","is_called_off":false,"has_outlasted_rain":false},"has_water":false,"is_down":false},{"km":1.000,"has_water":false,"is_down":false},{"km":1.000,"has_water":false,"is_down":false},{"km":1.000,"has_water":false,"is_down":false}],"ledger":{"drawn":[3],"aboard":[null,0,null,null,null],"heaped":[0,0],"spread":[0,2],"stockpiled":[],"lost":[]},"orders_given":11,"empty_pits":[],"recounts":[],"is_raining":false,"finished_lefts":[]},"outbox":{"waiting":[],"written":22},"last_heard":"2027-01-09T13:02:08.675615Z","chases":[[1,{"at":"2027-01-09T13:37:08.687143Z","count":0}]],"is_winding_down":false,"has_dismissed_crews":false,"is_only_stockpiling":true},"last_text":11}