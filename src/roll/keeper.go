// The Go side of keeper.stet. stet adds its types and a main function to this package.
package main

import (
	"time"

	"rollbook"
)

type Book struct{ book *rollbook.Book }

func BookLoad(history string) (*Book, error) {
	book, err := rollbook.Parse(history)
	if err != nil {
		return nil, err
	}
	return &Book{book}, nil
}

func (b *Book) SeatsOn(date TimeDate) []Seat {
	midnight := time.Date(date.Year, time.Month(date.Month), date.Day, 0, 0, 0, 0, time.UTC)

	var seats []Seat
	for _, entry := range b.book.On(midnight) {
		seat := Seat{Name: entry.Name}
		if entry.Holder != "" {
			seat.Holder = &entry.Holder
		}
		seats = append(seats, seat)
	}
	return seats
}
