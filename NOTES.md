# Notes

## Open questions
- **Should a time zone straight after a division's date, as in `2026-01-20Z` or `2026-01-20+05:00`,
  refuse the lists?** They accept it and ignore the zone, though these notes used to say otherwise.
  The two files are meant to take the same dates, a zone has to refuse the history, and other answers
  are to stay, which can't all hold. Here the history refuses it and the lists still accept it.

## Rules that must always hold
1. Each division is tallied against the roll in force on its own date.
2. A roll that lists a seat more than once is rejected. That stops the whole session's tally, so
   that one with a division missing can't be published.
3. Every seat on the roll is counted in exactly one column, so the five columns sum to the roll's
   size.
4. A vote for a seat that wasn't on the roll, or by someone who didn't hold the seat, is reported as
   an anomaly and never counted.
5. A vacant seat is counted as vacant, never as absent.
6. A holder's own vote is never lost, whatever anyone else recorded for that seat.
7. When a tally is printed, every line below the header of either file, unless it's empty, was read
   as one row of its own.
8. No printed tally has two divisions whose names look the same, or comes from a roll with two seats
   whose names look the same. README.md says which names do.

## Other rules
- Seats, members and divisions are matched by their exact spelling, apart from spaces and tabs at
  either end. A vote under a misspelled name is an anomaly, and leaves the holder absent.
- Two spellings of a division that look the same refuse the lists, whatever their dates. The message
  gives both, and the first line of the later one. Any other mistake in the lists is reported first.
- Two seats that look the same only matter on a division's date. The message gives that date and
  both spellings.
- In the report and in messages, a character that can't be seen is written as a code, such as
  `<U+00A0>`, even where it belongs in the name. So is an accent that's typed apart from its letter.
- A name that's over 200 columns wide is printed whole, and puts just its own row out of line.
- A cell is blank if it has only white space and invisible characters, such as a no-break space.
- Lines end in LF or CR LF. Any other CR, or a quote that's still open at the end of its line, is a
  line break in a cell. In any column or in the header, it refuses the file with exit code 1, and the
  message gives the line where the cell begins.
- Two seats may have holders whose names are or look the same, since they may be different people.
- A holder's vote that's recorded twice in the same way counts once, and the repeat is an anomaly.
- A holder who is recorded in two ways in one division abstains, and the clerks get an anomaly.
- Divisions are printed in the order of their first rows, and a division's rows needn't be together.
- A division's name is unique in its session, so one with two dates refuses the file. So does a
  blank cell in one of the five columns, or a vote other than `aye`, `no` or `abstain`.
- In either file, a date may have midnight after it, as in ` 00:00:00` or `T00:00:00.000`, which adds
  nothing to it. Any other time refuses the file, with its line. So does a time zone, apart from the
  case in the open question.
- A division dated before the history begins has an empty roll, so all its votes are anomalies. One
  dated after the last change uses the last roll.
- A change applies from the start of its date: a member who is seated on a date may vote on it, and
  one who leaves on a date may not.
- The history needn't be in date order. Changes of one date apply in the order they're written.
- A change that couldn't have happened, such as filling a seat that's held, refuses the whole history.
- A seat that was merged away may be created again under the same name.
- Columns may be in any order, and any others are ignored. One of the five that's there twice refuses
  the file.
