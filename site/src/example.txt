STATEMENT OF FACTS (a made-up example)
MV Kallang Trader, discharging 18,000 MT cement clinker

Monday 14 December 2026
0540 Anchored at Eastern Anchorage
0600 NOR tendered
1500 Anchor aweigh, shifting to berth
1700 All fast at berth J12
1830 Commenced discharging, two cranes

Tuesday 15 December 2026
1400 Heavy rain commenced, discharging stopped
1700 Rain stopped, per deck log
1830 Terminal gives all clear, discharging resumed
2200 Ship's crane No. 2 broke down

Wednesday 16 December 2026
0200-0400 Rain, hatches closed
0230-0330 Shore conveyor tripped
0800 Crane No. 2 repaired
1300 Shore hopper failed, discharging stopped
Foreman says it was struck by the ship's grab.
1900 Hopper repaired, discharging resumed

Thursday 17 December 2026
0900-1300 Drizzle over the berth
Master's remark: hatches stayed open throughout.
2100 Rain commenced
2300 Hatches reopened

Friday 18 December 2026
0500-0700 Rain, hatches closed
1600 Thunderstorm began, discharging stopped
2000 Thunderstorm cleared, discharging resumed

Saturday 19 December 2026
0400-0430 Passing shower
1030 Completed discharging
1315 Pilot on board, vessel sailed
