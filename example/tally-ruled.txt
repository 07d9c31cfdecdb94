Division  Date        Ayes  Noes  Abstentions  Absences  Vacancies  Seats
1         2026-01-20     2     1            1         0          0      4
2         2026-02-24     0     2            0         1          1      4
3         2026-04-14     3     0            0         0          0      3

2 anomalies:
Division  Line  Seat      Member     Vote  Problem
2            9  Westmoor  Dev Rao    no    not counted again: repeats line 8
3           10  Harbour   Ben Okoro  no    not counted: the seat was held by Elin Marsh

3 rulings:
Division  Line  Seat       Member     Vote  Ruling                                     Reason
2            7  Harbour    Ben Okoro  aye   upheld (not counted: the seat was vacant)  Had resigned
3           12  Westmoor   Dev Rao    aye   read as Cerys Vane for Eastmoor            The sheet had the old seat
3           14  Northgate  Ada Quill  no    struck                                     Ticked in error
