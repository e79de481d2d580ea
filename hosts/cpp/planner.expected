The first draft:
VIOLATION warm_first: reach
    approach   1200 s  09:00:00 to 09:20:00  <- usually 1500 s
  * reach       300 s  09:20:00 to 09:25:00  <- usually 240 s
    core        900 s  09:25:00 to 09:40:00
    park        200 s  09:40:00 to 09:43:20
    preheat    1200 s  09:00:00 to 09:20:00
    relay       720 s  10:00:00 to 10:12:00
VIOLATION quiet_radio: core and relay
    approach   1801 s  09:00:00 to 09:30:01  <- usually 1500 s
    reach       180 s  09:30:01 to 09:33:01  <- usually 240 s
  * core       1500 s  09:33:01 to 09:58:01  <- usually 900 s
    park        200 s  09:58:01 to 10:01:21
    preheat    1200 s  09:00:00 to 09:20:00
  * relay       720 s  10:00:00 to 10:12:00

The relay starts -300 to 1620 s after the core ends.
With the approach 420 s sooner, and the preheat 180 s before that:
PASS: every rule holds for all durations

Day 1, with the arm stowed:
PASS: every rule holds for all durations
The arm could end the day: out

Day 2, from there:
VIOLATION tucked: depart finds `out`, left by the day before
  * depart     2100 s  09:00:00 to 09:35:00
With the arm parked first:
PASS: every rule holds for all durations
The arm could end the day: stowed
