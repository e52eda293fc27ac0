{"vessel":"Kallang","port":"","text":"4 Jan 2027\n0600 NOR tendered\n0800 Commenced loading\nRain: 1015-1100, 1420-1535, 2210-2330\n5 Jan 2027\n1200 Completed loading","pasted_on":"2027-01-08",
"terms":{"basis":"hours","hours":24.00,"notice":0.00,"currency":"usd","demurrage":14400.00,"despatch":0.00,"exceptions_end":true,"clauses":[]},
"marks":[
{"id":1,"position":{"agreed":{"label":"laytime","start":{"at":29984040,"words":"NOR tendered","is_typed":false},"end":{"at":29985840,"words":"Completed loading","is_typed":false}}},"comments":[]},
{"id":2,"position":{"agreed":{"label":"work","start":{"at":29984160,"words":"Commenced loading","is_typed":false},"end":{"at":29985840,"words":"Completed loading","is_typed":false}}},"comments":[]},
{"id":3,"position":{"agreed":{"label":"rain","start":{"at":29984295,"words":"Rain","is_typed":false},"end":{"at":29984340,"words":"Rain","is_typed":false}}},"comments":[]},
{"id":4,"position":{"disputed":{"owners":{"label":"no_exception","start":{"at":29984540,"words":"","is_typed":false},"end":{"at":29984615,"words":"","is_typed":false}},"charterers":{"label":"rain","start":{"at":29984540,"words":"","is_typed":false},"end":{"at":29984615,"words":"","is_typed":false}}}},"comments":[{"by":"owners","text":"Only drizzle."}]}
],"dismissed":[]}
