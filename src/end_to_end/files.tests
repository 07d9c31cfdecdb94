// The texts that tests of several subjects run on.

pub const lists_header = "division,date,seat,member,vote\n"
pub const rulings_header = "division,line,ruling,seat,member,reason\n"

// The history has 8 lines, and the lists have 14.
pub const example_history: Str = embed "../../example/history.csv"
pub const example_lists: Str = embed "../../example/divisions.csv"

pub const four_seats = """
  date,change,seat,holder,into
  2026-01-01,create,North,Ada,
  2026-01-01,create,South,Ben,
  2026-01-01,create,East,Cy,
  2026-01-01,create,West,Dev,

  """

pub const tied_votes = """
  division,date,seat,member,vote
  1,2026-01-20,North,Ada,aye
  1,2026-01-20,South,Ben,aye
  1,2026-01-20,East,Cy,no
  1,2026-01-20,West,Dev,no

  """

pub const tied_tally = """
  Division  Date        Ayes  Noes  Abstentions  Absences  Vacancies  Seats
  1         2026-01-20     2     2            0         0          0      4

  No anomalies.

  """

pub const runs_over =
  "a cell can't run over a line (a ditto mark may be the cause, or a CR with no LF after it)"

pub const island_created_twice = """
  date,change,seat,holder,into
  2026-01-01,create,North,Ada,
  2026-01-01,create,Ynys Môn,Ben,
  2026-01-10,create,Ynys Mo\u{302}n,Ben,

  """

pub const three_seats = """
  date,change,seat,holder,into
  2026-01-05,create,Northgate,Ada Quill,
  2026-01-05,create,Harbour,Ben Okoro,
  2026-01-05,create,Eastmoor and the Isles,Cerys Vane-Tempest,

  """

pub const opening_seats = """
  date,change,seat,holder,into
  2026-01-05,create,Northgate,Ada Quill,
  2026-01-05,create,Harbour,Ben Okoro,
  2026-01-05,create,Eastmoor,Cerys Vane,

  """
