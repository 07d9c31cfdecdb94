// The way in to the Go module in rollbook/, which keeps the roll. keeper.go answers the port.
pub module

import glue
import names { Name }
import time

// `holder` is none if the seat is vacant.
pub data Seat { name: Name, holder: Name? }

// The seat history, which stays loaded in Go until this handle is dropped.
pub foreign type Book

pub port Keeper {
  Book.load(history: Str) -> Book fails glue.LibraryError
  Book.seats_on(self, date: time.Date) readonly -> List<Seat>
    guarded claim lists_each_once(result)
}

pub spec fn has_distinct_names(seats: [Seat]) -> Bool {
  every later in 0..seats.size {
    every earlier in 0..later { seats[earlier].name != seats[later].name }
  }
}

fn lists_each_once(seats: [Seat]) -> Bool {
  claim result == has_distinct_names(seats)

  var seen = Set<Text>()
  for seat in seats {
    if not seen.add(seat.name) { return false }
  }

  true
}
