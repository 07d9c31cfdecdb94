package rollbook

import (
	"encoding/csv"
	"errors"
	"slices"
	"testing"
)

const header = "date,change,seat,holder,into\n"

func TestASpreadsheetsExportIsRead(t *testing.T) {
	book, err := Parse("\ufeffseat, holder,note,into,change,date\r\n\r\n" +
		" Ynys Môn\t,\"Quill, Ada\",sworn,,create,2026-01-02\r\n" +
		"South,,,,create,2026-01-02\r\n" +
		"South,,,Ynys Môn,merge,2026-01-03\r\n")
	if err != nil {
		t.Fatal(err)
	}

	both := []Seat{{"Ynys Môn", "Quill, Ada"}, {"South", ""}}
	for day, want := range map[int][]Seat{1: nil, 2: both, 3: both[:1]} {
		if got := book.On(january(day)); !slices.Equal(got, want) {
			t.Errorf("on day %d, got %v, want %v", day, got, want)
		}
	}
}

func TestAFileThatCannotBeReadIsRefused(t *testing.T) {
	for text, want := range map[string]string{
		"":                                   "the header has no date column",
		"date,change,seat,holder\n":          "the header has no into column",
		"seat," + header:                     "the header has more than one seat column",
		header + "2026-02-30,create,A,,\n":   "line 2: the date must be a real one, written as YYYY-MM-DD",
		header + "2026-1-2,create,A,,\n":     "line 2: the date must be a real one, written as YYYY-MM-DD",
		header + "2026-01-02,create,A\n":     "record on line 2: wrong number of fields",
		header + "\n2026-01-02,vacate,A,,\n": "line 3: can't vacate A on 2026-01-02: it isn't on the roll",
	} {
		if _, err := Parse(text); err == nil || err.Error() != want {
			t.Errorf("for %q, got %v, want %s", text, err, want)
		}
	}
}

// The reader of division lists does just the same, and a name has to match in both.
func TestANameLosesOnlyItsPadding(t *testing.T) {
	for cell, want := range map[string]string{
		" \tA  b\t ":     "A  b",
		"\" A \"":        "A",
		"\u00a0A\u3000":  "\u00a0A\u3000",
		"\vA\f":          "\vA\f",
		`"""A"","""`:     `"A","`,
		"#e\u0301\ufeff": "#e\u0301\ufeff",
	} {
		book, err := Parse(header +
			"2026-01-02,create," + cell + "," + cell + ",\n" +
			" 2026-01-02\t, create\t,Old, \t, \t\n" +
			"2026-01-02,merge,Old,," + cell + "\n")
		if err != nil {
			t.Errorf("for %q, got %v", cell, err)
		} else if got := book.On(january(2)); !slices.Equal(got, []Seat{{want, want}}) {
			t.Errorf("for %q, got %q, want %q", cell, got, want)
		}
	}
}

const runsOver = "a cell can't run over a line " +
	"(a ditto mark may be the cause, or a CR with no LF after it)"

// If a lone CR were kept, it would be the holder of a vacant seat, which would be counted as absent.
func TestACellWithALineBreakIsRefused(t *testing.T) {
	opening := "date,change,seat,into,holder\n\n2026-01-02,create,\"A,B\",,\r\n"
	for _, ending := range []string{
		"\r\r\n", "\r \n", "\r", "\"\nA\r\n\"", "\"\rA\"\"\r\"", "\"\n", "\"A\"\"\n\"", "\"",
	} {
		_, err := Parse(opening + "2026-01-02,create,C,," + ending)
		if want := "line 4: " + runsOver; err == nil || err.Error() != want {
			t.Errorf("for %q, got %v, want %s", ending, err, want)
		}
	}
}

func TestAQuoteThatOpensNoCellIsNotTakenForALineBreak(t *testing.T) {
	for cell, want := range map[string]error{`O"Neil`: csv.ErrBareQuote, `"O"Neil"`: csv.ErrQuote} {
		if _, err := Parse(header + "2026-01-02,create,A," + cell + ",\n"); !errors.Is(err, want) {
			t.Errorf("for %q, got %v, want %v", cell, err, want)
		}
	}
}
