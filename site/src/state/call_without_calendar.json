{"vessel":"MV Merlion","port":"Singapore","text":"Friday 8 January 2027\n0900 NOR tendered\n1400 Commenced loading\nSunday 10 January 2027\n0000-2400 Holiday\nTuesday 12 January 2027\n1800 Completed loading","pasted_on":"2027-01-08",
"terms":{"basis":"hours","hours":48.00,"notice":6.00,"currency":"usd","demurrage":14400.00,"despatch":7200.00,"exceptions_end":true,"clauses":[]},"marks":[
{"id":1,"position":{"agreed":{"label":"laytime","start":{"at":29989980,"words":"NOR tendered","is_typed":false},"end":{"at":29996280,"words":"Completed loading","is_typed":false},"is_in_doubt":false}},"comments":[]},
{"id":2,"position":{"agreed":{"label":"work","start":{"at":29990280,"words":"Commenced loading","is_typed":false},"end":{"at":29996280,"words":"Completed loading","is_typed":false},"is_in_doubt":false}},"comments":[]},
{"id":3,"position":{"disputed":{"owners":{"label":"no_exception","start":{"at":29992320,"words":"Holiday","is_typed":false},"end":{"at":29993760,"words":"Holiday","is_typed":false},"is_in_doubt":false},"charterers":{"label":"holiday","start":{"at":29992320,"words":"Holiday","is_typed":false},"end":{"at":29993760,"words":"Holiday","is_typed":false},"is_in_doubt":false}}},"comments":[]}
],"dismissed":[],"approved":[],"edition":4}
