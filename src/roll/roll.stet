// Asks the keeper for the roll in force on a date.
pub module

import names { appearance }
import tasks
import time
import ./keeper { Book, Keeper, Seat, has_distinct_names }

pub type Roll {
  pub readonly date: time.Date,
  pub readonly seats: List<Seat>,
  positions: Map<Text, Size>,
}
  claim has_distinct_names(@seats)
  claim every later in 0..@seats.size {
    every earlier in 0..later {
      appearance(@seats[earlier].name) != appearance(@seats[later].name)
    }
  }
  claim every position, seat in @seats { @positions.get(seat.name) == position }
  claim every name, position in @positions {
    position < @seats.size and @seats[position].name == name
  }

pub data Rejected { date: time.Date, reason: Reason }

pub type Reason =
  | lookalike_seats(earlier: Text, later: Text)
  | repeat_or_breakdown  // An exact repeat and a keeper that broke down both come as a panic.

pub fn Roll.on(book: Book, date: time.Date) -> Roll fails Rejected {
  // A roll is just what the keeper answered for that date.
  claim if succeeds {
    result.date == date and Keeper.seats_on(date: date) returned result.seats
  }

  // An answer that breaks the port's guarded claim is a panic, which this turns into a failure.
  tasks.isolated(() => Roll.new(date, book.seats_on(date))) catch tasks.StopReport(stop) {
    if stop.reason is not :panic { panic("asking for a roll was stopped: {stop.reason}") }
    fail Rejected { date, reason: :repeat_or_breakdown }
  }
}

fn Roll.new(date: time.Date, seats: [Seat]) -> Roll fails Rejected {
  proved require has_distinct_names(seats)
  claim if succeeds { result.date == date and result.seats == seats }

  // It's refused only if two of its seats do look the same.
  claim if fails {
    any later in 0..seats.size {
      any earlier in 0..later {
        appearance(seats[earlier].name) == appearance(seats[later].name)
      }
    }
  }

  if names.first_lookalike_pair(seats.map(seat => seat.name[..])) is some((earlier, later)) {
    fail Rejected { date, reason: :lookalike_seats(seats[earlier].name, seats[later].name) }
  }

  var positions = Map<Text, Size>()
  for position, seat in seats { positions[seat.name] = position }
  Roll { date, seats, positions }
}

pub fn Roll.find(self, name: Str) -> read Seat? {
  claim if result is some(found) {
    found.name == name and @seats.has(found) and every seat in @seats {
      if seat.name == name { seat == found }
    }
  } else {
    every seat in @seats { seat.name != name }
  }

  @seats[try @positions.get(name)]
}
