package rollbook

import (
	"slices"
	"testing"
)

const header = "date,change,seat,holder,into\n"

func TestASpreadsheetsExportIsRead(t *testing.T) {
	book, err := Parse("\ufeffseat, holder,note,into,change,date\r\n\r\n" +
		" Ynys Môn\t,\"Quill, Ada\",sworn,,create,2026-01-02\r\n" +
		"South,,,,create,2026-01-02\r\n" +
		"South,,,Ynys Môn,merge,2026-01-03\r\n")
	if err != nil {
		t.Fatal(err)
	}

	both := []Seat{{"Ynys Môn", "Quill, Ada"}, {"South", ""}}
	for day, want := range map[int][]Seat{1: nil, 2: both, 3: both[:1]} {
		if got := book.On(january(day)); !slices.Equal(got, want) {
			t.Errorf("on day %d, got %v, want %v", day, got, want)
		}
	}
}

func TestAFileThatCannotBeReadIsRefused(t *testing.T) {
	for text, want := range map[string]string{
		"":                                   "the header has no date column",
		"date,change,seat,holder\n":          "the header has no into column",
		"seat," + header:                     "the header has more than one seat column",
		header + "2026-02-30,create,A,,\n":   "line 2: the date must be a real one, written as YYYY-MM-DD",
		header + "2026-1-2,create,A,,\n":     "line 2: the date must be a real one, written as YYYY-MM-DD",
		header + "2026-01-02,create,A\n":     "record on line 2: wrong number of fields",
		header + "\n2026-01-02,vacate,A,,\n": "line 3: can't vacate A on 2026-01-02: it isn't on the roll",
	} {
		if _, err := Parse(text); err == nil || err.Error() != want {
			t.Errorf("for %q, got %v, want %s", text, err, want)
		}
	}
}
