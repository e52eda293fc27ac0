{"vessel":"MV Merlion","port":"","text":"Friday 8 January 2027\n0900 NOR tendered\n1400 Commenced loading\nSaturday 9 January 2027\n1200 Stopped loading\nSunday 10 January 2027\n0800 Resumed loading\n1400 Stevedores knocked off\nMonday 11 January 2027\n0800 Resumed loading\nTuesday 12 January 2027\n1800 Completed loading","pasted_on":"2027-01-13",
"terms":{"basis":"hours","hours":48.00,"notice":0.00,"currency":"usd","demurrage":14400.00,"despatch":7200.00,"exceptions_end":true,"clauses":[],"calendar":{"weekly":{"from":{"day":"saturday","time":720},"to":{"day":"monday","time":480}},"holidays":[]},"used_rate":100,"has_noon_rule":false,"noon_rule":{"afternoon":780,"morning":480},"work_starts_clock":false},"marks":[
{"id":1,"position":{"agreed":{"label":"laytime","start":{"at":29989980,"words":"NOR tendered","is_typed":false},"end":{"at":29996280,"words":"Completed loading","is_typed":false},"is_in_doubt":false}},"comments":[],"is_work_confirmed":false},
{"id":2,"position":{"agreed":{"label":"work","start":{"at":29990280,"words":"Commenced loading","is_typed":false},"end":{"at":29991600,"words":"Stopped loading","is_typed":false},"is_in_doubt":false}},"comments":[],"is_work_confirmed":false},
{"id":3,"position":{"agreed":{"label":"work","start":{"at":29992800,"words":"Resumed loading","is_typed":false},"end":{"at":29996280,"words":"Completed loading","is_typed":false},"is_in_doubt":false}},"comments":[],"is_work_confirmed":false}
],"dismissed":[],"approved":[],"edition":4}
