Division  Date        Ayes  Noes  Abstentions  Absences  Vacancies  Seats
1         2026-01-20     2     1            1         0          0      4
2         2026-02-24     0     2            0         1          1      4
3         2026-04-14     1     0            1         1          0      3

5 anomalies:
Division  Line  Seat       Member     Vote  Problem
2            7  Harbour    Ben Okoro  aye   not counted: the seat was vacant
2            9  Westmoor   Dev Rao    no    not counted again: repeats line 8
3           10  Harbour    Ben Okoro  no    not counted: the seat was held by Elin Marsh
3           12  Westmoor   Dev Rao    aye   not counted: the seat wasn't on the roll
3           14  Northgate  Ada Quill  no    seat counted as abstaining: contradicts line 13
