// Compares whole sessions, through the real Go module, with a plain model of the spec. The model
// keeps a copy of the roll for every day, where the Go module searches each seat's history.
import divisions { Choice, Vote }

type Place = north | south | east
type Person = ada | ben
type Change = create(Person?) | vacate | fill(Person) | merge(Place)
type Day = Int where 1 <= it <= 4
type Standing = off_roll | vacant | held(Person)

data Event { place: Place, change: Change, day: Day }
data Mark { place: Place, person: Person, choice: Choice }

// Returns how the seat stands after the event, or none if the event couldn't happen.
fn after(event: Event, seats: [Standing]) -> Standing? {
  before = seats[Int(event.place)]
  match event.change {
    :create(some(person)) if before == :off_roll => :held(person)
    :create(none) if before == :off_roll => :vacant
    :vacate if before is :held(_) => :vacant
    :fill(person) if before == :vacant => :held(person)
    :merge(into) if before != :off_roll and into != event.place and seats[Int(into)] != :off_roll =>
      :off_roll
    else => none
  }
}

fn history_row(event: Event) -> Text {
  (change, holder, into) = match event.change {
    :create(some(person)) => ("create", person.name, "")
    :create(none) => ("create", "", "")
    :vacate => ("vacate", "", "")
    :fill(person) => ("fill", person.name, "")
    :merge(into) => ("merge", "", into.name)
  }

  "2026-01-0{event.day},{change},{event.place.name},{holder},{into}\n"
}

// Returns the roll for each of the days 1 to 4, and a history of the events that could happen,
// written with the latest day first.
fn model_history(events: [Event]) -> (List<List<Standing>>, Text) {
  var seats: List<Standing> = [:off_roll, :off_roll, :off_roll]
  var rolls = List<List<Standing>>(), rows = ""
  for day in 1..=4 {
    var todays_rows = ""
    for event in events {
      if event.day == day and after(event, seats) is some(standing) {
        seats[Int(event.place)] = standing
        todays_rows += history_row(event)
      }
    }

    rolls.push(seats)
    rows = todays_rows + rows
  }

  (rolls, "date,change,seat,holder,into\n" + rows)
}

fn model_columns(marks: [Mark], seats: [Standing]) -> List<Text> {
  var columns = List<Text>()
  for place in Place.all {
    match seats[Int(place)] {
      :off_roll => {}
      :vacant => columns.push("vacant")
      :held(person) => {
        choices = Choice.all.filter(choice => marks.has(Mark { place, person, choice }))
        columns.push(match choices {
          [] => "absent"
          [only] => only.name
          else => "abstain"
        })
      }
    }
  }

  columns
}

fn model_anomaly_lines(marks: [Mark], seats: [Standing]) -> List<Int> {
  var lines = List<Int>()
  for line, mark in marks {
    is_again = marks[..line].any(other => other.place == mark.place and other.person == mark.person)
    if is_again or seats[Int(mark.place)] != :held(mark.person) { lines.push(line) }
  }

  lines
}

fn division_on(day: Day, marks: [Mark]) -> Division {
  var votes = List<Vote>()
  for line, mark in marks {
    votes.push(Vote { line, seat: mark.place.name, member: mark.person.name, choice: mark.choice })
  }

  Division { name: "{day}", date: time.Date.of(2026, 1, day) else panic("that's a date"), votes }
}

test "a session matches the model" (events: List<Event>, marks: List<Mark>) {
  (rolls, history) = model_history(events)
  days: List<Day> = [3, 1, 4, 2]
  found = outcomes(days.map(day => division_on(day, marks)), Book.load(history))

  for at, day in days {
    columns = model_columns(marks, rolls[day - 1])
    tally = found[at].tally
    expect tally.ayes == columns.count(column => column == "aye")
    expect tally.noes == columns.count(column => column == "no")
    expect tally.abstentions == columns.count(column => column == "abstain")
    expect tally.absences == columns.count(column => column == "absent")
    expect tally.vacancies == columns.count(column => column == "vacant")
    expect tally.seats == columns.size
    expect found[at].anomalies.map(anomaly => Int(anomaly.vote.line))
      == model_anomaly_lines(marks, rolls[day - 1])
  }
}
