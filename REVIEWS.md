# Reviews

## 2027-01-07, of 7d95190
Two bugs were found, both on the built program.

### Bugs
**1. With `--rulings` given twice, the first file is dropped, and the tally is wrong with no warning.**
Split example/rulings.csv in two, as two clerks or two sittings might, each with the header:

    first.csv   3,14,strike,,,Ticked in error
                3,12,amend,Eastmoor,Cerys Vane,The sheet had the old seat
    second.csv  2,7,uphold,,,Had resigned

    tally example/history.csv example/divisions.csv --rulings first.csv --rulings second.csv

- Right: exit code 2 and nothing printed, as for a second file of lists. Or else all three rulings
  apply, and division 3 has 3 ayes. Rule 10 of NOTES.md has every ruling printed, and README.md said
  that no report is printed without the rulings that were asked for.
- Seen: exit code 0, nothing on standard error, and `1 ruling:`. Division 3 is published with 1 aye,
  1 abstention and 1 absence.
- Likewise, `--rulings missing.csv --rulings second.csv` and `--name-width abc --name-width 20` exit
  with 0. An unreadable file and a bad width should each give 2.

**2. One ordinary letter can turn a whole name into codes, so that the tally can't be read.**
Use example/history.csv, and lists with this row. Its fifth character is the Bengali letter U+09DF,
and nothing in it is invisible or typed apart:

    printf 'division,date,seat,member,vote\n%b,2026-01-20,Northgate,Ada Quill,aye\n' \
      'জাতী\0340\0247\0237 বাজেট' > lists.csv

- Right: the name is printed in its own letters, with a code for that one letter at most. NOTES.md
  gives codes only to a character that can't be seen, and to an accent that's typed apart.
- Seen: exit code 0, and the division is published as
  `<U+099C><U+09BE><U+09A4><U+09C0><U+09DF> <U+09AC><U+09BE><U+099C><U+09C7><U+099F>`. With
  `--name-width 24` it's `<U+099C>...<U+099F>`.
- The same happens with Hindi's U+095B, Greek's U+1F79, the kanji U+FA19, and an Arabic shadda typed
  before its vowel. In `Бюджетный кодекс` with just the breve typed apart, all 15 letters are codes.
  In a message, one such name puts the other names in codes too.

### For the owner to decide
Each of these exits with 0 and gives no warning. None breaks a written rule.
- **A ruling follows its line number, even if the lists have changed.** Ann has `aye` on line 2 and
  `no` on line 3, which is struck. Add another member's row above them, and the same rulings strike
  her `aye`, so she counts as a no. Should a ruling have to name the vote that it's on?
- **One member can hold two seats, and vote for both.** If Ann wins a by-election and her old seat
  isn't vacated, her two rows are two ayes, with "No anomalies." NOTES.md allows it for namesakes.
- **A capital or a curly apostrophe splits a division.** `King's Speech` and `King’s Speech` on one
  date are two divisions, each with part of the votes. Seats `A` and `a` are two seats. README.md
  gives this limit, but doesn't mention punctuation, which word processors change unasked.
- **Lists that are cut off at the end of a line are tallied,** and the lost votes become absences.
- **Names that would be shortened alike stay whole,** so the report can still run off the page. That
  is the open question in NOTES.md.

### Tried, with nothing else found
- 6,000 random sessions with merges, rulings, odd names and widths, against a model written for this
  review. The exit code and the whole output matched every time.
- Odd headers, byte-order marks, line endings, blank lines, dates, votes, line numbers and widths.
- Files that are swapped, doubled, empty, linked, piped or cut short at every character. Also the
  report as input, a full disk, and a Go module that's missing or killed during the run.
- Size: 2 million anomalies (5 s), 650,000 amendments (3 s), 1.4 million changes (3 s), 200,000
  seats, 16,000 columns and a name of a million characters (each under 1 s), and 50,000 divisions of
  650 seats (24 s).
