#!/bin/sh
# Times usual durations at 1,500 commands, which is too slow for the gate. Run it from the package's
# folder.
set -eu

sh test/hosts.sh
dist/usual_costs 1500
