// Turns circular drags, noisy encoder clicks and physical knob positions into parameter changes.

pub module
