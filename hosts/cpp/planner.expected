The first draft:
VIOLATION warm_first: reach
    approach   1200 s  09:00:00 to 09:20:00
  * reach       180 s  09:20:00 to 09:23:00
    core        600 s  09:23:00 to 09:33:00
    park        180 s  09:33:00 to 09:36:00
    preheat    1141 s  09:00:00 to 09:19:01
    relay       480 s  10:00:00 to 10:08:00
VIOLATION quiet_radio: core and relay
    approach   1681 s  09:00:00 to 09:28:01
    reach       300 s  09:28:01 to 09:33:01
  * core       1500 s  09:33:01 to 09:58:01
    park        180 s  09:58:01 to 10:01:01
    preheat     900 s  09:00:00 to 09:15:00
  * relay       480 s  10:00:00 to 10:08:00

The relay starts -300 to 1620 s after the core ends.
With the approach 420 s sooner, and the preheat 180 s before that:
PASS: every rule holds for all durations
