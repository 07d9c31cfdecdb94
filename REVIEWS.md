# Reviews

## 2027-01-07, of 7d95190
Two bugs were found, both on the built program.

### Bugs
**1. With `--rulings` given twice, the first file is dropped, and the tally is wrong with no warning.**
Split example/rulings.csv in two, as two clerks or two sittings might, each with the header:

    first.csv   3,14,strike,,,Ticked in error
                3,12,amend,Eastmoor,Cerys Vane,The sheet had the old seat
    second.csv  2,7,uphold,,,Had resigned

    tally example/history.csv example/divisions.csv --rulings first.csv --rulings second.csv

- Right: exit code 2 and nothing printed, as for a second file of lists. Or else all three rulings
  apply, and division 3 has 3 ayes. Rule 10 of NOTES.md has every ruling printed, and README.md said
  that no report is printed without the rulings that were asked for.
- Seen: exit code 0, nothing on standard error, and `1 ruling:`. Division 3 is published with 1 aye,
  1 abstention and 1 absence.
- Likewise, `--rulings missing.csv --rulings second.csv` and `--name-width abc --name-width 20` exit
  with 0. An unreadable file and a bad width should each give 2.

**2. One ordinary letter can turn a whole name into codes, so that the tally can't be read.**
Use example/history.csv, and lists with this row. Its fifth character is the Bengali letter U+09DF,
and nothing in it is invisible or typed apart:

    printf 'division,date,seat,member,vote\n%b,2026-01-20,Northgate,Ada Quill,aye\n' \
      'জাতী\0340\0247\0237 বাজেট' > lists.csv

- Right: the name is printed in its own letters, with a code for that one letter at most. NOTES.md
  gives codes only to a character that can't be seen, and to an accent that's typed apart.
- Seen: exit code 0, and the division is published as
  `<U+099C><U+09BE><U+09A4><U+09C0><U+09DF> <U+09AC><U+09BE><U+099C><U+09C7><U+099F>`. With
  `--name-width 24` it's `<U+099C>...<U+099F>`.
- The same happens with Hindi's U+095B, Greek's U+1F79, the kanji U+FA19, and an Arabic shadda typed
  before its vowel. In `Бюджетный кодекс` with just the breve typed apart, all 15 letters are codes.
  In a message, one such name puts the other names in codes too.

### For the owner to decide
Each of these exits with 0 and gives no warning. None breaks a written rule.
- **A ruling follows its line number, even if the lists have changed.** Ann has `aye` on line 2 and
  `no` on line 3, which is struck. Add another member's row above them, and the same rulings strike
  her `aye`, so she counts as a no. Should a ruling have to name the vote that it's on?
- **One member can hold two seats, and vote for both.** If Ann wins a by-election and her old seat
  isn't vacated, her two rows are two ayes, with "No anomalies." NOTES.md allows it for namesakes.
- **A capital or a curly apostrophe splits a division.** `King's Speech` and `King’s Speech` on one
  date are two divisions, each with part of the votes. Seats `A` and `a` are two seats. README.md
  gives this limit, but doesn't mention punctuation, which word processors change unasked.
- **Lists that are cut off at the end of a line are tallied,** and the lost votes become absences.
- **Names that would be shortened alike stay whole,** so the report can still run off the page. That
  is the open question in NOTES.md.

### Tried, with nothing else found
- 6,000 random sessions with merges, rulings, odd names and widths, against a model written for this
  review. The exit code and the whole output matched every time.
- Odd headers, byte-order marks, line endings, blank lines, dates, votes, line numbers and widths.
- Files that are swapped, doubled, empty, linked, piped or cut short at every character. Also the
  report as input, a full disk, and a Go module that's missing or killed during the run.
- Size: 2 million anomalies (5 s), 650,000 amendments (3 s), 1.4 million changes (3 s), 200,000
  seats, 16,000 columns and a name of a million characters (each under 1 s), and 50,000 divisions of
  650 seats (24 s).

## 2027-01-07, of abd32c9
A second look, at what the review above left out, on the release build. No new bug was found. The
code hasn't changed, so the two bugs above are still open.

### For the owner to decide
Each of these exits with 0, and none breaks a written rule. The worst is first.
- **A Hebrew or Arabic name shows its division's counts under the wrong headings.** Name a division
  `תקציב` or `Bill: الميزانية`, and give it 3 ayes and 1 no on the example's roll. The report's bytes
  are right, but a viewer that handles right-to-left text mirrors the rest of the row. Drawn with
  Pango, which GTK's editors use, it has 0 at Ayes, 1 under Abstentions and 3 at Absences. Such seats
  and members put an anomaly's cells out of order too. Should the report be safe to print with these
  names, even if that takes invisible direction marks?
- **A seat whose holder is written as `Vacant` or `-` is counted as absent.** With
  `2026-01-05,create,B,Vacant,` in the history, B is an absence in every division, with no anomaly.
  Only a blank holder means a vacancy, and a Braille blank (U+2800) doesn't count as one. Should the
  usual placeholders be refused?
- **Two divisions on the same question and day become one.** Since clerks name a division by its
  question, a second `Closure` that day joins the first. A member who changed sides abstains, and one
  who voted in either is counted. Each who voted in both gets an anomaly, but there's just one tally.
- **An upheld vote reads as if it had counted.** On the example, `3,14,uphold,,,The no is right`
  prints Ada Quill's `no` as `upheld`, and takes away her anomaly. Division 3 still has 0 noes, and
  nothing in the report now says that she's counted as abstaining. Should the row keep its problem?
- **More names that look alike split a division,** with no warning: `Office` and `Oﬃce` with the
  ligature that a PDF gives, `Bill-1` with a plain and a no-break hyphen, and Thai `ทำ` typed as
  U+0E33 or as U+0E4D U+0E32. README.md's rule allows it, as it does the curly apostrophe above.

### Tried, with nothing else found
- Every Unicode character but CR, LF, the comma and the quote: alone as a holder, at both ends of a
  seat and a member in both files, and in a name that's shortened. No file or roll was refused, and
  the two files always agreed on a name.
- 4,000 cells of quotes, commas and odd spaces, which the Go and Stet readers accepted or refused
  alike, and 4,000 damaged copies of the example. None panicked, or printed a report and then failed.
- Extra columns that resemble `vote`, unquoted commas, names such as `NULL`, `#1` and `=1+1`, control
  characters, and years from 0000 to 9999. A ruling's line `14.000` is refused, with a message,
  though `14.00` and `14.0000` are read as 14.
- Empty, missing and misspelled options. The program run through a link, from the PATH, from an odd
  folder, with no environment, with closed streams, and 60 times at once. A run that was paused for
  15 s while it wrote to a full, non-blocking pipe lost nothing.
- Size: 1.3 million votes with Vietnamese or Korean names (under 3 s), a history of 600 MB (2 s),
  5,000 divisions after 22 boundary reviews of 650 seats (6 s), and 300,000 strikes on one holder,
  100,000 names that shorten alike and 200,000 accents on one letter (each under 1 s).
