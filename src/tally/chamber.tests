// A small chamber for this folder's tests.
import divisions { Choice, Division, Vote }
import roll { Roll }
import time
import roll/keeper { Book }

const history = """
  date,change,seat,holder,into
  2026-01-05,create,North,Ada,
  2026-01-05,create,South,Ben,
  2026-01-05,create,East,Cy,
  2026-01-05,create,West,Di,
  2026-01-05,create,Harbour,,
  """

// North, South, East and West are held by Ada, Ben, Cy and Di, and Harbour is vacant. The votes are
// on lines 1, 2, 3 and so on.
pub fn sitting(marks: [(Str, Str, Choice)]) -> (Division, Roll) {
  date = time.Date.of(2026, 1, 5) else panic("that's a date")
  var votes = List<Vote>()
  for at, (seat, member, choice) in marks {
    votes.push(Vote { line: at + 1, seat, member, choice })
  }

  (Division { name: "1", date, votes }, Roll.on(Book.load(history), date))
}
