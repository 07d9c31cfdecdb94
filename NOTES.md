# Notes

## Open questions
- **Where does a member go who is recorded in two ways in one division?** The spec gives each seat
  exactly one column, but doesn't say which. Here the seat counts as an abstention, so that it helps
  neither side, and the clerks get an anomaly.
- **Does a change apply to a division on the same day?** Neither file has times. Here it does: a
  member who is seated on a date may vote on it, and one who leaves on a date may not.
- **Should one rejected roll answer stop the whole session's tally?** Here it does, and nothing is
  printed, so that a tally with a division missing can't be published by mistake.

## Rules that must always hold
1. Each division is tallied against the roll in force on its own date.
2. A roll that lists a seat more than once is rejected, and nothing is tallied from it.
3. Every seat on the roll is counted in exactly one column, so the five columns sum to the roll's
   size.
4. A vote for a seat that wasn't on the roll, or by someone who didn't hold the seat, is reported as
   an anomaly and never counted.
5. A vacant seat is counted as vacant, never as absent.
6. A holder's own vote is never lost, whatever anyone else recorded for that seat.
