// A plain model of the whole command, which says what the files hold and what has to be printed
// for them. It shares no code with the program, and only compares names by their text once they're
// shortened.
import unicode

// A twin's name is the first one's with this one difference.
pub table Twist    | looks_the_same: Bool {
  capitals         | false
  two_spaces       | true
  no_space         | false
  combining_accent | true
  no_break_space   | true
  wide_space       | true
  form_feed        | true
  line_separator   | true
  next_line        | true
  byte_order_mark  | true
  cyrillic         | false
  punctuation      | false
  hebrew           | false
  arabic_digit     | false
}

const alef = "\u{5d0}"
const arabic_seven = "\u{667}"

fn Twist.of(self, name: Str) -> Text {
  match self {
    :capitals => name.upper_ascii()
    :two_spaces => name.replace(" ", "  ")
    :no_space => name.replace(" ", "")
    :combining_accent => name.replace("ô", "o\u{302}")
    :no_break_space => "{name}\u{a0}"
    :wide_space => "\u{3000}{name}"
    :form_feed => "\u{c}{name}\u{c}"
    :line_separator => "\u{2028}{name}\u{2028}"
    :next_line => "{name}\u{85}"
    :byte_order_mark => "\u{feff}{name}"
    :cyrillic => name.replace("M", "\u{41c}").replace("a", "\u{430}")
    :punctuation => "#\"{name}\","
    :hebrew => "{alef}{name}"
    :arabic_digit => "{name} {arabic_seven}"
  }
}

// How the report writes the characters of a twist that can't be seen.
const codes: [(Str, Str)] = [
  ("\u{302}", "<U+0302>"),
  ("\u{a0}", "<U+00A0>"),
  ("\u{3000}", "<U+3000>"),
  ("\u{c}", "<U+000C>"),
  ("\u{2028}", "<U+2028>"),
  ("\u{85}", "<U+0085>"),
  ("\u{feff}", "<U+FEFF>"),
]

fn printed(row: [Text]) -> List<Text> {
  var cells = copy row
  for edit cell in cells {
    for (char, code) in codes { cell = cell.replace(char, code) }
  }

  cells
}

// A cell that could reorder its row gets its marks once it's measured, since they take no room.
fn laid_out(rows: [List<Text>], right_aligned: [Int]) -> Text {
  var text = ""
  for row in rows {
    var line = ""
    for column, cell in row {
      widest = rows.map(other => unicode.display_width(other[column])).max() else 0
      padding = " ".repeat(widest - unicode.display_width(cell))
      mark = if cell.contains(alef) or cell.contains(arabic_seven) { "\u{200e}" } else { "" }
      marked = "{mark}{cell}{mark}"
      line += if right_aligned.has(column) { "{padding}{marked}  " } else { "{marked}{padding}  " }
    }

    text += "{line.trim_end()}\n"
  }

  text
}

// What comes before and after the part of a division's name that's its own.
table Title | before: Str        | after: Str {
  bare      | ""                 | ""
  bill      | "Finance Bill: "   | ""
  question  | ""                 | " Third Reading"
  both      | "Ways and Means: " | " New Clause 12"
}

type NameWidth = Int where 9 <= it <= 60

// Each character is kept or dropped together with the code that it's printed as.
fn shortened(name: Str, width: Int) -> Text {
  pieces = printed(name.char_list().map(char => "{char}"))
  if unicode.display_width(pieces.join("")) <= width { return pieces.join("") }

  var beginning = copy pieces, end = copy pieces
  while 2 * unicode.display_width(beginning.join("")) > width - 2 { _ = beginning.pop() }
  while 2 * unicode.display_width(end.join("")) > width - 3 { _ = end.remove(0) }
  "{beginning.join("")}...{end.join("")}"
}

type Place = island | twin | north
type Person = sion | twin
pub type Motion = budget | twin | ninth
type Way = aye | no | abstain
type Change = create(Person?) | vacate | fill(Person) | merge(Place)
type Standing = off_roll | vacant | held(Person)

// Seats only change on the middle four of these days.
const dates: [Str] = [
  "1969-12-31", "2025-12-31", "2026-01-02", "2026-02-01", "2026-02-02", "9999-12-31",
]

pub type Day = Int where 0 <= it <= 5
type ChangeDay = Int where 1 <= it <= 4

pub data Event { place: Place, change: Change, day: ChangeDay }
data Mark { motion: Motion, place: Place, person: Person, way: Way }

pub data Session {
  seat_twist: Twist,
  member_twist: Twist,
  division_twist: Twist,
  title: Title,
  name_width: NameWidth?,
  opening: [Standing; 3],  // How each place stands before the events.
  events: List<Event>,
  days: [Day; 3],  // When each motion is put.
  marks: List<Mark>,
}

fn Session.seat(self, place: Place) -> Text {
  match place {
    :island => "Ynys Môn"
    :twin => @seat_twist.of("Ynys Môn")
    :north => "North"
  }
}

fn Session.member(self, person: Person) -> Text {
  match person {
    :sion => "Siôn Rao"
    :twin => @member_twist.of("Siôn Rao")
  }
}

fn Session.division(self, motion: Motion) -> Text {
  own: Text = match motion {
    :budget => "Môn Bill"
    :twin => @division_twist.of("Môn Bill")
    :ninth => "9"
  }

  "{@title.before}{own}{@title.after}"
}

// Returns what the Division column has for one of the session's motions. No name here has dots of
// its own, so only two short forms can look the same.
fn Session.label(self, motion: Motion, motions: [Motion]) -> Text {
  width = @name_width else return @division(motion)
  short = shortened(@division(motion), width)
  alike = motions.count(other => {
    other_short = shortened(@division(other), width)
    other_short.words().list() == short.words().list()
  })

  if alike > 1 { @division(motion) } else { short }
}

// Returns false, and changes nothing, if the event couldn't happen.
fn apply(edit seats: [Standing; 3], event: Event) -> Bool {
  before = seats[Int(event.place)]
  after: Standing = match event.change {
    :create(some(person)) if before == :off_roll => :held(person)
    :create(none) if before == :off_roll => :vacant
    :vacate if before is :held(_) => :vacant
    :fill(person) if before == :vacant => :held(person)
    :merge(into) if before != :off_roll and into != event.place and seats[Int(into)] != :off_roll =>
      :off_roll
    else => return false
  }

  seats[Int(event.place)] = after
  true
}

// Returns the roll after the events up to a day, and the positions of those that couldn't happen,
// earliest first.
pub fn replay(events: [Event], last_day: Int) -> ([Standing; 3], List<Int>) {
  var seats: [Standing; 3] = [:off_roll; 3], impossible = List<Int>()
  for day in 0..=last_day {
    for at, event in events {
      if event.day == day and not apply(edit seats, event) { impossible.push(at) }
    }
  }

  (seats, impossible)
}

// Returns the opening as events, and then the others, which are in no order of date.
pub fn Session.all_events(self) -> List<Event> {
  opening = Place.all.filter_map(place => match @opening[Int(place)] {
    :off_roll => none
    :vacant => some(Event { place, change: :create(none), day: 1 })
    :held(person) => some(Event { place, change: :create(person), day: 1 })
  })

  opening + @events
}

pub fn Session.possible_events(self) -> List<Event> {
  var events = @all_events()
  (_, impossible) = replay(events, 5)
  for at in reverse impossible.sorted() { events.remove(at) }
  events
}

pub fn Session.date(self, motion: Motion) -> Text { dates[@days[Int(motion)]] }

fn Session.roll(self, motion: Motion) -> [Standing; 3] {
  (seats, _) = replay(@possible_events(), @days[Int(motion)])
  seats
}

// Returns the session with all its marks in the budget's division, which is put on this day.
pub fn Session.as_one_division(self, day: Day) -> Session {
  Session { ..self, days: [day; 3], marks: @marks.map(mark => Mark { ..mark, motion: :budget }) }
}

// The columns are date, change, seat, holder and into.
pub fn Session.history_row(self, event: Event) -> List<Text> {
  date = dates[event.day]
  seat = @seat(event.place)
  match event.change {
    :create(some(person)) => [date, "create", seat, @member(person), ""]
    :create(none) => [date, "create", seat, "", ""]
    :vacate => [date, "vacate", seat, "", ""]
    :fill(person) => [date, "fill", seat, @member(person), ""]
    :merge(into) => [date, "merge", seat, "", @seat(into)]
  }
}

// The columns are division, date, seat, member and vote.
pub fn Session.vote_rows(self) -> List<List<Text>> {
  @marks.map(mark => [
    @division(mark.motion),
    @date(mark.motion),
    @seat(mark.place),
    @member(mark.person),
    mark.way.name,
  ])
}

fn Session.column(self, motion: Motion, place: Place, standing: Standing) -> Text {
  match standing {
    :off_roll => "off the roll"
    :vacant => "vacant"
    :held(person) => match Way.all.filter(way => @marks.has(Mark { motion, place, person, way })) {
      [] => "absent"
      [only] => only.name
      else => "abstain"
    }
  }
}

// Returns the ayes, noes, abstentions, absences, vacancies and seats.
pub fn Session.counts(self, motion: Motion) -> List<Int> {
  seats = @roll(motion)
  columns = Place.all.map(place => @column(motion, place, seats[Int(place)]))
  var counts = List<Int>()
  for wanted in ["aye", "no", "abstain", "absent", "vacant"] {
    counts.push(columns.count(column => column == wanted))
  }

  counts + [seats.count(standing => standing != :off_roll)]
}

// Returns none unless the mark at this position is an anomaly.
pub fn Session.problem(self, at: Int, lines: [Int]) -> Text? {
  mark = @marks[at]
  match @roll(mark.motion)[Int(mark.place)] {
    :off_roll => "not counted: the seat wasn't on the roll"
    :vacant => "not counted: the seat was vacant"
    :held(person) if person != mark.person => "not counted: the seat was held by {@member(person)}"
    :held(_) => {
      first = try @marks[..at].find_where(other => Mark { ..other, way: mark.way } == mark)
      if @marks[first].way == mark.way {
        "not counted again: repeats line {lines[first]}"
      } else {
        "seat counted as abstaining: contradicts line {lines[first]}"
      }
    }
  }
}

fn spellings(earlier: Str, later: Str) -> Text {
  pair = printed([earlier, later])
  "as \"{pair[0]}\" and as \"{pair[1]}\""
}

// Returns the exit code and the message, if two names that look the same stop the tally.
pub fn Session.refusal(self, lines: [Int]) -> (u8, Text)? {
  if @division_twist.looks_the_same
      and @marks.find_where(mark => mark.motion == :budget) is some(budget)
      and @marks.find_where(mark => mark.motion == :twin) is some(twin) {
    (earlier, later) = (min(budget, twin), max(budget, twin))
    both = spellings(@division(@marks[earlier].motion), @division(@marks[later].motion))
    return (1, "divisions: line {lines[later]}: a division is spelled in two ways, {both}")
  }

  events = @possible_events()
  for mark in @marks {
    day = @days[Int(mark.motion)]
    ([island, twin, _], _) = replay(events, day)
    if @seat_twist.looks_the_same and island != :off_roll and twin != :off_roll {
      var created = List<Place>()
      for event in events.sorted_by(event => event.day) {
        if event.place != :north { created.push_unique(event.place) }
      }

      both = spellings(@seat(created[0]), @seat(created[1]))
      return (4, "the roll for {dates[day]} is rejected: it lists a seat twice, {both}")
    }
  }

  none
}

fn Session.motions(self) -> List<Motion> {
  var motions = List<Motion>()
  for mark in @marks { motions.push_unique(mark.motion) }
  motions
}

fn Session.vote_cells(self, label: Str, mark: Mark, line: Int) -> List<Text> {
  [label, "{line}", @seat(mark.place), @member(mark.person), mark.way.name]
}

// `lines` has the line of each mark in the division lists.
pub fn Session.report(self, lines: [Int]) -> Text { @tables(@motions(), lines, []) }

fn Session.tables(self, motions: [Motion], lines: [Int], ruled_lines: [Int]) -> Text {
  var tallies: List<List<Text>> = [
    ["Division", "Date", "Ayes", "Noes", "Abstentions", "Absences", "Vacancies", "Seats"],
  ]

  var anomalies: List<List<Text>> = [["Division", "Line", "Seat", "Member", "Vote", "Problem"]]
  for motion in motions {
    label = @label(motion, motions)
    name_and_date: List<Text> = [label, @date(motion)]
    tallies.push(printed(name_and_date + @counts(motion).map(count => "{count}")))

    for at, mark in @marks {
      if mark.motion != motion or ruled_lines.has(lines[at]) { continue }
      if @problem(at, lines) is some(problem) {
        anomalies.push(printed(@vote_cells(label, mark, lines[at]) + [problem]))
      }
    }
  }

  top = laid_out(tallies, [2, 3, 4, 5, 6, 7])
  bottom = laid_out(anomalies, [1])
  match anomalies.size - 1 {
    0 => "{top}\nNo anomalies.\n"
    1 => "{top}\n1 anomaly:\n{bottom}"
    count => "{top}\n{count.with_commas()} anomalies:\n{bottom}"
  }
}

type Verdict = strike | uphold | amend(Place?, Person?)

pub data Ruling { at: Size, verdict: Verdict }  // `at` is the position of a mark.

// Moves each ruling onto one of the marks.
pub fn Session.aim(self, drawn: [Ruling]) -> List<Ruling> {
  if @marks.is_empty() { return [] }
  drawn.map(ruling => Ruling { ..ruling, at: ruling.at % @marks.size })
}

// The columns are division, line, ruling, seat, member and reason.
pub fn Session.ruling_row(self, ruling: Ruling, lines: [Int]) -> List<Text> {
  (verb, seat, member) = match ruling.verdict {
    :strike => ("strike", "", "")
    :uphold => ("uphold", "", "")
    :amend(place, person) => (
      "amend",
      place.map(given => @seat(given)) else "",
      person.map(given => @member(given)) else "",
    )
  }

  line = lines[ruling.at]
  [@division(@marks[ruling.at].motion), "{line}", verb, seat, member, "Minute, item {line}"]
}

fn Session.is_own(self, mark: Mark) -> Bool {
  @roll(mark.motion)[Int(mark.place)] == :held(mark.person)
}

fn is_same_voter(a: Mark, b: Mark) -> Bool { Mark { ..a, way: b.way } == b }

// Returns the mark as it's read after an amendment, or none for any other ruling.
fn Session.amended(self, ruling: Ruling) -> Mark? {
  :amend(place, person) = ruling.verdict else return none
  mark = @marks[ruling.at]
  Mark { ..mark, place: place else mark.place, person: person else mark.person }
}

// Whether the last of these rulings is at fault, given the ones before it in the file.
pub fn Session.is_last_at_fault(self, rulings: [Ruling]) -> Bool {
  (earlier, ruling) = (rulings[..rulings.size - 1], rulings[rulings.size - 1])
  if earlier.any(other => other.at == ruling.at) { return true }

  mark = @marks[ruling.at]
  if @amended(ruling) is some(read_as) {
    return @is_own(mark)
      or not @is_own(read_as)
      or @marks.any(other => is_same_voter(other, read_as))
      or earlier.any(other => @amended(other) is some(given) and is_same_voter(given, read_as))
  }

  written = @marks.count(other => is_same_voter(other, mark))
  struck =
    rulings.count(other => other.verdict == :strike and is_same_voter(@marks[other.at], mark))
  @is_own(mark) and (written == 1 or struck == written)
}

// Returns the Ruling cell of the upheld mark at a line. The session is as the rulings leave it.
fn Session.upheld(self, line: Int, lines: [Int]) -> Text {
  at = lines.find(line) else panic("an upheld mark is kept")
  problem = @problem(at, lines) else return "upheld"
  "upheld ({problem})"
}

pub fn Session.ruled_report(self, lines: [Int], rulings: [Ruling]) -> Text {
  var after = Session { ..self, marks: [] }, lines_after = List<Int>()
  for at, mark in @marks {
    ruling = rulings.first_where(ruling => ruling.at == at) else Ruling { at, verdict: :uphold }
    if ruling.verdict == :strike { continue }
    after.marks.push(@amended(ruling) else mark)
    lines_after.push(lines[at])
  }

  var rows: List<List<Text>> = [["Division", "Line", "Seat", "Member", "Vote", "Ruling", "Reason"]]
  for motion in @motions() {
    for at, mark in @marks {
      if mark.motion == motion and rulings.first_where(ruling => ruling.at == at) is some(ruling) {
        outcome: Text = match @amended(ruling) {
          some(read_as) => "read as {@member(read_as.person)} for {@seat(read_as.place)}"
          none if ruling.verdict == :strike => "struck"
          none => after.upheld(lines[at], lines_after)
        }

        cells = @vote_cells(@label(motion, @motions()), mark, lines[at])
        rows.push(printed(cells + [outcome, "Minute, item {lines[at]}"]))
      }
    }
  }

  top = after.tables(@motions(), lines_after, rulings.map(ruling => lines[ruling.at]))
  bottom = laid_out(rows, [1])
  match rulings.size {
    0 => "{top}\nNo rulings.\n"
    1 => "{top}\n1 ruling:\n{bottom}"
    count => "{top}\n{count.with_commas()} rulings:\n{bottom}"
  }
}
