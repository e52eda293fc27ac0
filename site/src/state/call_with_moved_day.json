{"vessel":"Kallang","port":"","text":"4 Jan 2027\n0600 NOR tendered\n0800 Commenced loading\n0800-0900 Day shift loading\n1000 Crane 2 broke down\n1100 Gangway repaired\nNight shift started 2000, ended 2100\n5 Jan 2027\nETD 7 Jan 0600\n1800 Completed loading","pasted_on":"2027-01-08",
"terms":{"basis":"hours","hours":24.00,"notice":0.00,"currency":"usd","demurrage":14400.00,"despatch":0.00,"commission":0.00,"exceptions_end":true,"clauses":[],"calendar":{"holidays":[]},"used_rate":0,"has_noon_rule":false,"noon_rule":{"afternoon":780,"morning":480},"work_starts_clock":false},"marks":[
{"id":1,"position":{"agreed":{"label":"laytime","start":{"at":29984040,"words":"NOR tendered","is_typed":false},"end":{"at":29989080,"words":"Completed loading","is_typed":false},"is_in_doubt":false}},"comments":[],"is_work_confirmed":false},
{"id":2,"position":{"agreed":{"label":"work","start":{"at":29984160,"words":"Commenced loading","is_typed":false},"end":{"at":29989080,"words":"Completed loading","is_typed":false},"is_in_doubt":false}},"comments":[],"is_work_confirmed":false},
{"id":3,"position":{"agreed":{"label":"shifting","start":{"at":29984160,"words":"Day shift loading","is_typed":false},"end":{"at":29984220,"words":"Day shift loading","is_typed":false},"is_in_doubt":false}},"comments":[],"is_work_confirmed":false},
{"id":4,"position":{"disputed":{"owners":{"label":"no_exception","start":{"at":29984280,"words":"Crane 2 broke down","is_typed":false},"end":{"at":29984340,"words":"Gangway repaired","is_typed":false},"is_in_doubt":false},"charterers":{"label":"ship_breakdown","start":{"at":29984280,"words":"Crane 2 broke down","is_typed":false},"end":{"at":29984340,"words":"Gangway repaired","is_typed":false},"is_in_doubt":false}}},"comments":[{"by":"owners","text":"Crane 1 did the work."}],"is_work_confirmed":false},
{"id":5,"position":{"agreed":{"label":"shifting","start":{"at":29984880,"words":"Night shift started","is_typed":false},"end":{"at":29984940,"words":"ended","is_typed":false},"is_in_doubt":false}},"comments":[],"is_work_confirmed":false}
],"dismissed":[],"approved":[],"edition":4}
