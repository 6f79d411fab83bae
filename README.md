# Bus Shelter Lighting Watch

An HTTP service that switches bus shelter lamps and tells a maintenance crew what to repair.
