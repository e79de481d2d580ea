commands drive, photo, warm_arm, move_arm, drill, stow_arm, heat_mast, radio_pass

# A cold joint can stall. The heat takes a minute to soak in, and is gone in 45.
rule warm_first: move_arm or drill only after warm_arm wait 1m within 45m

# The drill shakes the antenna.
rule quiet_radio: never drill during radio_pass margin 2m

rule stand_still: never drive during move_arm or drill or photo
rule tidy_up: drill followed by stow_arm within 10m
rule warm_camera: photo only during heat_mast
rule daylight: drive or photo only between 8h and 17h
