# Notes

## Open questions
SPEC.md doesn't settle these. Each has the answer that the program gives today.

1. **Would a broken station have recorded the earthquake?** Nobody can know, so the ranking supposes
   that it would have, however small or far away the event was. A station's number is therefore the
   most that it might have rescued.
2. **What is a near miss?** An event that fails the requirements, and would meet all three if one
   station that was broken at the time had counted. An event that needs two repairs is credited to
   neither station. One that either of two repairs would rescue is credited to both.
3. **When does a fault spoil a record?** When it covers any moment from the event's origin time to
   the station's first arrival, both included. A fault that begins after the P wave and before the S
   wave leaves the station counted. If the station has no arrival, only the origin time is looked at.
4. **What if a station has an arrival during an outage?** The two logs disagree, and the technician's
   is believed: the station doesn't count.
5. **Is a station that has since been mended still ranked?** Yes, since the ranking is of past events.
   `is_still_broken` tells the two kinds apart.

## Rules that must always hold
1. A station counts once for an event, however many waves it recorded.
2. A station never counts while its clock was faulty or it was out, even if that's logged afterward.
3. The compass gaps around an event, in whole degrees, total exactly 360.
4. I get every event that meets my three requirements, and no other.
5. Tightening a requirement never adds an event to my selection.
6. A station is credited with just the events that its repair alone would have made usable, and the
   station with the most comes first.
7. Only technicians change the stations' logs, and only analysts change events and arrivals. An admin
   may do both.
