# Notes

## Open questions
None.

## Rules that must always hold
1. Each division is tallied against the roll in force on its own date.
2. A roll that lists a seat more than once is rejected. That stops the whole session's tally, so
   that one with a division missing can't be published.
3. Every seat on the roll is counted in exactly one column, so the five columns sum to the roll's
   size.
4. A vote for a seat that wasn't on the roll, or by someone who didn't hold the seat, is reported
   and never counted. That goes by the vote as amended, and it's reported among the anomalies or
   among the rulings.
5. A vacant seat is counted as vacant, never as absent.
6. A holder's own vote is never lost, whatever anyone else recorded for that seat. The clerks may
   strike some of a holder's own votes in a division, but never all.
7. When a tally is printed, every line below the header of each file, unless it's empty, was read
   as one row of its own.
8. No printed tally has two divisions whose names look the same, or comes from a roll with two seats
   whose names look the same. README.md says which names do. That goes for shortened names too: those
   that would be shortened alike stay whole, and widen the column.
9. No ruling changes the column of a holder whom the tellers recorded in just one way, or makes
   anyone absent.
10. Every ruling is printed exactly once. No anomaly leaves the report without a ruling on it, or a
    strike on each of its holder's earlier votes.
11. The vote that takes a struck vote's place isn't printed, since the strike resolves it. A ruling
    on that vote itself is still printed.
12. `--name-width` changes no count, and doesn't add, drop or reorder a row.
13. A division is printed under the same name in every table.
14. When a tally is printed, no file or option on the command line was passed over.
15. Two different spellings are never printed as the same text, and a letter that needs no code never
    gets one.
16. Whatever script a name is in, each cell of its row is displayed in the order of the headings.

## Other rules
- `--help` prints the help and exits with 0 as soon as it's reached, even if it's given again.
- Seats, members and divisions are matched by their exact spelling, apart from spaces and tabs at
  either end. A vote under a misspelled name is an anomaly, and leaves the holder absent.
- Two spellings of a division that look the same refuse the lists, whatever their dates. The message
  gives both, and the first line of the later one. Any other mistake in the lists is reported first.
- Two seats that look the same only matter on a division's date. The message gives that date and
  both spellings.
- In the report and in messages, a character that can't be seen is written as a code, such as
  `<U+00A0>`, even where it belongs in the name. A private-use or unassigned one counts as that.
- Of two marks that composing would swap, the one that was typed later gets the code.
- A cell gets left-to-right marks for a character of Unicode's bidirectional classes R, AL and AN.
  That includes the Arabic decimal separator, but not the Persian digits (U+06F0 to U+06F9), an
  Arabic comma or a vowel point by itself, none of which can reorder a row.
- A name that's over 200 columns wide is printed whole, unless `--name-width` shortens it, and puts
  just its own row out of line.
- `--name-width N`, from 9 to 200, prints a division's name that's wider than N as its beginning,
  `...` and its end. They get half of N - 3 columns each, and the beginning gets the odd one.
- A width may be written as `024` or `+24`, but not as `24.0`.
- A name is cut as it's printed, and never inside a code or what a reader sees as one character, such
  as a flag or a letter with its marks. A code can be cut off from the letter before it.
- Shortened names are compared as they're printed, so two that differ by a code don't look the same,
  and two that differ by a doubled space do. If a name that has to stay whole then looks like
  another's short form, that one stays whole too.
- A cell is blank if it has only white space and invisible characters, such as a no-break space.
- Lines end in LF or CR LF. Any other CR, or a quote that's still open at the end of its line, is a
  line break in a cell. In any column or in the header, it refuses the file with exit code 1, and the
  message gives the line where the cell begins.
- In a history's holder, a letter or a digit is one of Unicode's letters or decimal digits that can
  be seen. So `½` is refused, and so is `Vacant` with a Hangul filler or a separate accent in it.
- Two seats may have holders whose names are or look the same, since they may be different people.
- A holder's vote that's recorded twice in the same way counts once, and the repeat is an anomaly.
- A holder who is recorded in two ways in one division abstains, and the clerks get an anomaly.
- Divisions are printed in the order of their first rows, and a division's rows needn't be together.
- A division's name is unique in its session, so one with two dates refuses the file. So does a
  blank cell in one of the five columns, or a vote other than `aye`, `no` or `abstain`.
- In the lists and the history, a date may have midnight after it, as in ` 00:00:00` or
  `T00:00:00.000`, which adds nothing to it. Any other time refuses the file, with its line. So does
  a time zone, even straight after the date, as in `2026-01-20Z`.
- A division dated before the history begins has an empty roll, so all its votes are anomalies. One
  dated after the last change uses the last roll.
- A change applies from the start of its date: a member who is seated on a date may vote on it, and
  one who leaves on a date may not.
- The history needn't be in date order. Changes of one date apply in the order they're written.
- A change that couldn't have happened, such as filling a seat that's held, refuses the whole history.
- A seat that was merged away may be created again under the same name.
- Columns may be in any order, and any others are ignored. One of a file's own columns that's there
  twice refuses the file.
- The rulings aren't opened until the other two files and every division's roll have been accepted,
  so a mistake in those is reported even before a rulings file that can't be read.
- A ruling's `line` may be written as a spreadsheet might write a whole number, as in `07` or `7.0`.
- If several rulings are at fault, one is reported. It's the first that is malformed, names no vote
  or is a second ruling on its line. Failing that, it's in the first division that has one at fault.
- A holder is the holder of one seat, so a namesake's vote for another seat has no bearing on what
  may be struck or amended.
- An upheld vote still counts as it did, so a holder's later votes can repeat or contradict it.
