{"sitting":{"title":"Grade 6 reading","room":"Room 12","proctor":"Ms. Alvarez","date":"2027-04-20","start":600,"length":60,"lunch":{"from":690,"until":720},"bus":885},"is_sitting_checked":true,"policy":{"most_minutes_lost":45,"minutes_to_reach_bus":5,"may_pause_for_lunch":true,"minutes_to_settle":0},"pupils":[{"id":1,"name":"Aisha","extra":"standard","attendance":"on_time","hand_in":"no"},{"id":2,"name":"Ben","extra":"standard","attendance":"on_time","hand_in":"no"},{"id":3,"name":"Caleb","extra":"standard","attendance":"on_time","hand_in":"no"},{"id":4,"name":"Dara","extra":"standard","attendance":"on_time","hand_in":"no"},{"id":5,"name":"Elena","extra":"standard","attendance":"on_time","hand_in":"no"},{"id":6,"name":"Finn","extra":"standard","attendance":"on_time","hand_in":"no"},{"id":7,"name":"Grace","extra":"standard","attendance":"on_time","hand_in":"no"},{"id":8,"name":"Hana","extra":"half","attendance":"on_time","hand_in":"no"},{"id":9,"name":"Ivy","extra":"standard","attendance":"on_time","hand_in":"no"},{"id":10,"name":"Jonah","extra":"standard","attendance":"on_time","hand_in":"no"},{"id":11,"name":"Kofi","extra":"standard","attendance":"on_time","hand_in":"no"},{"id":12,"name":"Lily","extra":"standard","own_bus":680,"attendance":"on_time","hand_in":"no"},{"id":13,"name":"Mateo","extra":"standard","attendance":"on_time","hand_in":"no"},{"id":14,"name":"Nora","extra":"standard","attendance":"on_time","hand_in":"no"},{"id":15,"name":"Omar","extra":"standard","attendance":"on_time","hand_in":"no"},{"id":16,"name":"Priya","extra":"standard","attendance":"on_time","hand_in":"no"},{"id":17,"name":"Quinn","extra":"standard","attendance":"on_time","hand_in":"no"},{"id":18,"name":"Rosa","extra":"standard","attendance":"on_time","hand_in":"no"},{"id":19,"name":"Sam","extra":"standard","attendance":"on_time","hand_in":"no"},{"id":20,"name":"Theo","extra":"standard","attendance":"on_time","hand_in":"no"},{"id":21,"name":"Uma","extra":"standard","attendance":"on_time","hand_in":"no"},{"id":22,"name":"Victor","extra":"half","attendance":"on_time","hand_in":"no"},{"id":23,"name":"Wren","extra":"standard","attendance":"on_time","hand_in":"no"},{"id":24,"name":"Zoe","extra":"standard","attendance":"on_time","hand_in":"no"}],"interruptions":[{"id":101,"cause":"network","from":628,"who":{"only":[1,2,3,4,5,6,7,8,10,11,12,13,14,16,17,18,19,20,21,22,23,24]},"back":{"at":641},"waves":[{"id":102,"pupils":[4,11,12,19],"back":{"at":652}},{"id":103,"pupils":[20,24],"back":"still_out"}],"were_still_out":[],"to_look_at":[],"with_the_last":[]},{"id":104,"cause":"device","from":636,"who":{"only":[13]},"back":{"at":647},"waves":[],"were_still_out":[],"to_look_at":[],"with_the_last":[]},{"id":105,"cause":"left_alone","from":633,"who":{"only":[10]},"back":{"at":638},"waves":[],"were_still_out":[],"to_look_at":[],"with_the_last":[]}],"nobody_left":false,"discussed":{"only":[3,14]},"nobody_stopped":true,"nobody_handed_in":true,"now":625,"moved":{"from":655},"remarks":"","unread":[{"field":{"own_bus":4},"typed":"11;20"}],"next_id":200}
