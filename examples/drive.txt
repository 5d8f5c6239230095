# The tower's lowest floors, with a drive that brakes gently and creeps into the floor
speed 2.5
acceleration 1.0
jerk 1.25
braking 0.8        # m/s²
leveling 0.1 0.15  # 0.1 m/s for the last 0.15 m

floor B1 -3.5
floor G 0
floor 1 4.5
