// Package rollbook keeps a chamber's roll from a history of seat changes, and answers which seats
// and holders stood on a given date.
package rollbook

import (
	"errors"
	"fmt"
	"slices"
	"sort"
	"time"
)

// Kind says what happened to a seat.
type Kind string

const (
	Create Kind = "create" // The seat joins the roll, with or without a holder.
	Vacate Kind = "vacate" // Its holder leaves.
	Fill   Kind = "fill"   // A vacant seat gets a holder.
	Merge  Kind = "merge"  // It leaves the roll, absorbed by a seat that keeps its own holder.
)

// Change is one entry in the history. It is in force from the start of its date.
type Change struct {
	Line   int       // Where the entry was written, for error messages.
	Date   time.Time // Midnight UTC.
	Kind   Kind
	Seat   string
	Holder string // For Fill, and optionally for Create.
	Into   string // For Merge.
}

// Seat is one entry in a date's roll. Holder is empty if the seat is vacant.
type Seat struct {
	Name   string
	Holder string
}

// Book is a checked history. It never changes, so several goroutines may use it at once.
type Book struct {
	// A name has one timeline, even if its seat is merged away and later created again. An answer
	// takes at most one entry from each timeline, which is why it lists no seat twice.
	timelines map[string][]state
	names     []string // The keys of timelines, in the order they were first created.
}

// state is how a seat stands from one change until its next.
type state struct {
	from   time.Time
	onRoll bool
	holder string
}

// New applies the changes in date order, and those of one date in the order given. It refuses a
// history with a change that couldn't have happened, since every later roll would be in doubt.
func New(changes []Change) (*Book, error) {
	ordered := slices.Clone(changes)
	slices.SortStableFunc(ordered, func(a, b Change) int { return a.Date.Compare(b.Date) })

	book := &Book{timelines: map[string][]state{}}
	for _, change := range ordered {
		if err := book.apply(change); err != nil {
			return nil, fmt.Errorf("line %d: %w", change.Line, err)
		}
	}
	return book, nil
}

// On returns the roll in force on a date, which is given as midnight UTC.
func (b *Book) On(date time.Time) []Seat {
	var seats []Seat
	for _, name := range b.names {
		timeline := b.timelines[name]
		begun := sort.Search(len(timeline), func(i int) bool { return timeline[i].from.After(date) })
		if begun > 0 && timeline[begun-1].onRoll {
			seats = append(seats, Seat{Name: name, Holder: timeline[begun-1].holder})
		}
	}
	return seats
}

func (b *Book) apply(change Change) error {
	if err := change.checkFields(); err != nil {
		return err
	}
	if reason := b.refusal(change); reason != "" {
		return fmt.Errorf("can't %s %s on %s: %s",
			change.Kind, change.Seat, change.Date.Format(time.DateOnly), reason)
	}

	timeline, known := b.timelines[change.Seat]
	if !known {
		b.names = append(b.names, change.Seat)
	}
	next := state{from: change.Date, onRoll: change.Kind != Merge, holder: change.Holder}
	b.timelines[change.Seat] = append(timeline, next)
	return nil
}

// checkFields refuses a change that lacks a field that its kind needs, or has one that it doesn't.
func (c Change) checkFields() error {
	switch {
	case !slices.Contains([]Kind{Create, Vacate, Fill, Merge}, c.Kind):
		return errors.New("the change must be create, vacate, fill or merge")
	case c.Seat == "":
		return errors.New("the seat can't be blank")
	case c.Holder != "" && isPlaceholder(c.Holder):
		return fmt.Errorf(`the holder can't be "%s": `+
			"a vacancy is written as create or vacate, with the holder left blank", c.Holder)
	case c.Kind == Fill && c.Holder == "":
		return errors.New("fill needs a holder")
	case (c.Kind == Vacate || c.Kind == Merge) && c.Holder != "":
		return fmt.Errorf("%s takes no holder", c.Kind)
	case c.Kind == Merge && c.Into == "":
		return errors.New("merge needs a seat to merge into")
	case c.Kind != Merge && c.Into != "":
		return fmt.Errorf("%s takes no seat to merge into", c.Kind)
	}
	return nil
}

// refusal says why a change can't follow those applied so far, or is empty if it can.
func (b *Book) refusal(change Change) string {
	seat := b.latest(change.Seat)
	switch {
	case change.Kind == Create && seat.onRoll:
		return "it's already on the roll"
	case change.Kind != Create && !seat.onRoll:
		return "it isn't on the roll"
	case change.Kind == Vacate && seat.holder == "":
		return "it's already vacant"
	case change.Kind == Fill && seat.holder != "":
		return "it's held by " + seat.holder
	case change.Kind == Merge && change.Into == change.Seat:
		return "a seat can't absorb itself"
	case change.Kind == Merge && !b.latest(change.Into).onRoll:
		return change.Into + " isn't on the roll"
	}
	return ""
}

func (b *Book) latest(name string) state {
	timeline := b.timelines[name]
	if len(timeline) == 0 {
		return state{}
	}
	return timeline[len(timeline)-1]
}
