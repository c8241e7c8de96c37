# Earthquakes Recorded Well Enough

An HTTP service on Postgres that selects the earthquakes that were surrounded by enough working
stations, and shows which station's repair would have made the most other events usable.
