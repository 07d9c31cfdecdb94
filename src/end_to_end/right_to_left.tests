// The marks that keep a right-to-left name from mirroring its row.
import ./command { printed, refused, tally }
import ./files { lists_header, rulings_header, three_seats }

// These have names so that an editor doesn't mirror the rows below.
const budget = "תקציב"
const haifa = "חיפה"
const dana = "דנה לוי"
const dan = "דן כהן"
const mizaniya = "الميزانية"
const mistake = "خطأ"

test "a cell with right-to-left text has a left-to-right mark at each end, in all three tables" {
  history = """
    date,change,seat,holder,into
    2026-01-05,create,Northgate,Ada Quill,
    2026-01-05,create,Harbour,Ben Okoro,
    2026-01-05,create,{haifa},{dana},
    """

  votes = """
    {budget},2026-01-20,Northgate,Ada Quill,aye
    {budget},2026-01-20,Harbour,Ben Okoro,aye
    {budget},2026-01-20,{haifa},{dan},no
    Bill: {mizaniya},2026-01-20,Northgate,Ada Quill,no
    Bill: {mizaniya},2026-01-20,Harbour,Ben Okor,aye
    Tax {budget} Third Reading,2026-01-20,Harbour,Ben Okoro,no
    """

  decisions = "Bill: {mizaniya},6,amend,,Ben Okoro,{mistake}"
  run = tally(history, lists_header + votes, rulings_header + decisions, name_width: "12")
  expect run == printed("""
    Division      Date        Ayes  Noes  Abstentions  Absences  Vacancies  Seats
    \u{200e}{budget}\u{200e}         2026-01-20     2     0            0         1          0      3
    \u{200e}Bill:...\u{627}\u{646}\u{64a}\u{629}\u{200e}  2026-01-20     1     1            0         1          0      3
    \u{200e}Tax \u{5ea}...ding\u{200e}  2026-01-20     0     1            0         2          0      3

    1 anomaly:
    Division  Line  Seat  Member  Vote  Problem
    \u{200e}{budget}\u{200e}        4  \u{200e}{haifa}\u{200e}  \u{200e}{dan}\u{200e}  no    \u{200e}not counted: the seat was held by {dana}\u{200e}

    1 ruling:
    Division      Line  Seat     Member    Vote  Ruling                         Reason
    \u{200e}Bill:...\u{627}\u{646}\u{64a}\u{629}\u{200e}     6  Harbour  Ben Okor  aye   read as Ben Okoro for Harbour  \u{200e}{mistake}\u{200e}

    """)
}

test "a name gets no marks once its right-to-left text is cut out or in codes, or in a message" {
  votes = """
    Tax Bill {budget} Reading,2026-01-20,Harbour,Ben Okoro,aye
    \u{fb2a}\u{200f},2026-01-20,Harbour,Ben Okoro,aye

    """

  expect tally(three_seats, lists_header + votes, name_width: "16") == printed("""
    Division          Date        Ayes  Noes  Abstentions  Absences  Vacancies  Seats
    Tax Bil...eading  2026-01-20     1     0            0         2          0      3
    <U+FB2A><U+200F>  2026-01-20     1     0            0         2          0      3

    No anomalies.

    """)

  decisions = "{budget},2,strike,,,Why"
  expect tally(three_seats, lists_header + votes, rulings_header + decisions, name_width: "16")
    == refused(1, "rulings: line 2: the lists have no division {budget}")
}
