commands drive, unstow_arm, drill, stow_arm

state arm: stowed, moving, out
set arm to moving when stow_arm or unstow_arm starts
set arm to stowed when stow_arm ends
set arm to out when unstow_arm ends

rule tucked: drive only while arm is stowed
rule in_reach: drill only while arm is out
