# Notes

## Open questions
None.

## Rules that must always hold
1. Each division is tallied against the roll in force on its own date.
2. A roll that lists a seat more than once, by one name or by two that look the same, is rejected.
   That stops the whole session's tally, so that one with a division missing can't be published.
3. Every seat on the roll is counted in exactly one column, so the five columns sum to the roll's
   size.
4. A vote for a seat that wasn't on the roll, or by someone who didn't hold the seat, is reported
   and never counted. That goes by the vote as amended, and it's reported among the anomalies or
   among the rulings.
5. A vacant seat is counted as vacant, never as absent.
6. A holder's own vote is never lost, whatever anyone else recorded or ruled. The clerks may strike
   some of a holder's own votes in a division, but never all. No ruling makes anyone absent, or
   changes the column of a holder whom the tellers recorded in just one way.
7. When a tally is printed, nothing was passed over: no file or option on the command line, and no
   line below a header, each of which is one row of its own unless it's empty.
8. Every ruling is printed exactly once. No anomaly leaves the report without a ruling on it, except
   the vote that takes the place of its holder's struck ones, since the strikes resolve it.
9. A division is printed under one name in every table, and no other division's looks the same.
   `--name-width` changes nothing but those names, and leaves whole any that it would make alike.
10. Two different spellings are never printed as the same text, and a letter that needs no code
    never gets one.
11. Whatever script a name is in, each cell of its row is displayed in the order of the headings.

## Other rules
These are the ones that neither SPEC.md nor README.md gives.

### Reading
- `--help` prints the help and exits with 0 as soon as it's reached, even if it's given again.
- A width may be written as `024` or `+24`, but not as `24.0`. A ruling's `line` may be written as a
  spreadsheet might write a whole number, as in `07` or `7.0`.
- Columns may be in any order, and any others are ignored. One of a file's own columns that's there
  twice refuses the file.
- Lines end in LF or CR LF. Any other CR, or a quote that's still open at the end of its line, is a
  line break in a cell, even in the header or an ignored column.
- The midnight after a date may also begin with `T` or have a fraction, as in `T00:00:00.000`.
- A cell is blank if it has only white space and invisible characters, such as a no-break space. A
  blank cell in one of the lists' five columns refuses them, and so does a division with two dates.
- In a history's holder, a letter or a digit is one of Unicode's letters or decimal digits that can
  be seen. So `½` is refused, and so is `Vacant` with a Hangul filler or a separate accent in it.

### The roll and the count
- Seats, members and divisions are matched by their exact spelling, apart from spaces and tabs at
  either end. A vote under a misspelled name is an anomaly, and leaves the holder absent.
- The history needn't be in date order. Changes of one date apply in the order they're written, and
  from the start of that date: a member who is seated on it may vote, and one who leaves may not.
- A change that couldn't have happened, such as filling a seat that's held, refuses the whole
  history. A seat that was merged away may be created again under the same name.
- A division dated before the history begins has an empty roll, so all its votes are anomalies. One
  dated after the last change uses the last roll.
- A holder is the holder of one seat, and two seats' holders may have names that are or look the
  same. A namesake's vote for another seat has no bearing on what may be struck or amended.

### Printing
- Divisions are printed in the order of their first rows, and a division's rows needn't be together.
- A private-use or unassigned character is printed as a code, and so is an invisible one that
  belongs in its name. Of two marks that composing would swap, the one that was typed later gets the
  code.
- A cell gets left-to-right marks for a character of Unicode's bidirectional classes R, AL and AN.
  That includes the Arabic decimal separator, but not the Persian digits (U+06F0 to U+06F9), an
  Arabic comma or a vowel point by itself, none of which can reorder a row.
- A name that's over 200 columns wide is printed whole, unless `--name-width` shortens it, and puts
  just its own row out of line.
- A shortened name's beginning and end get half of N - 3 columns each, and the beginning gets the
  odd one. A flag or a letter with its marks is one character, but a code can be cut from its
  letter.
- Shortened names are compared as they're printed, so two that differ by a code don't look the same,
  and two that differ by a doubled space do. If a name that has to stay whole then looks like
  another's short form, that one stays whole too.

### Which mistake is reported
- A line break in a cell is reported at the line where the cell begins.
- Divisions that look the same are refused whatever their dates, but only if the lists have no other
  mistake. The message gives both spellings, and the first line of the later one. For two such
  seats, it gives both spellings and the division's date.
- The rulings aren't opened until the other two files and every division's roll have been accepted,
  so a mistake in those is reported even before a rulings file that can't be read.
- If several rulings are at fault, one is reported. It's the first that is malformed, names no vote
  or is a second ruling on its line. Failing that, it's in the first division that has one at fault.
