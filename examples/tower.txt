# Limits, in m/s, m/s² and m/s³
speed 2.5
acceleration 1.0
jerk 1.25

# Heights, in meters
floor B1 -3.5
floor G 0
floor Dock 0.6  # a half landing, too close to G for full acceleration
floor 1 4.5
floor 2 8
floor 3 11.5
floor 4 15
floor 5 18.5
floor Roof 30
