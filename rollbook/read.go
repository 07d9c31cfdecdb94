package rollbook

import (
	"encoding/csv"
	"fmt"
	"io"
	"regexp"
	"slices"
	"strings"
	"time"
	"unicode"
)

var columns = []string{"date", "change", "seat", "holder", "into"}

// midnight is what a spreadsheet may write after a date, in the forms that the reader of division
// lists accepts.
var midnight = regexp.MustCompile(`[ T]00:00:00(\.0*)?$`)

// Parse reads a history from CSV text. Its header names the columns date, change, seat, holder and
// into, in any order, and any other columns are ignored. A row is one line.
func Parse(text string) (*Book, error) {
	text = strings.TrimPrefix(text, "\ufeff")
	if err := checkLineBreaks(text); err != nil {
		return nil, err
	}

	reader := csv.NewReader(strings.NewReader(text))
	header, err := reader.Read()
	if err != nil && err != io.EOF {
		return nil, err
	}
	positions, err := findColumns(header)
	if err != nil {
		return nil, err
	}

	var changes []Change
	for {
		row, err := reader.Read()
		if err == io.EOF {
			return New(changes)
		}
		if err != nil {
			return nil, err
		}

		line, _ := reader.FieldPos(0)
		cell := func(column string) string { return readCell(row[positions[column]]) }
		date, err := time.Parse(time.DateOnly, midnight.ReplaceAllString(cell("date"), ""))
		if err != nil {
			return nil, fmt.Errorf("line %d: the date must be a real one, written as YYYY-MM-DD", line)
		}
		changes = append(changes, Change{
			Line:   line,
			Date:   date,
			Kind:   Kind(cell("change")),
			Seat:   cell("seat"),
			Holder: cell("holder"),
			Into:   cell("into"),
		})
	}
}

// checkLineBreaks refuses a cell with a line break in it, as the reader of division lists does.
// encoding/csv would make one cell of all the rows between two ditto marks, and would keep a lone
// CR as part of a name.
func checkLineBreaks(text string) error {
	for at, line := range strings.Split(strings.ReplaceAll(text, "\r\n", "\n"), "\n") {
		if endsInsideQuotes(line) || strings.Contains(line, "\r") {
			return fmt.Errorf("line %d: a cell can't run over a line "+
				"(a ditto mark may be the cause, or a CR with no LF after it)", at+1)
		}
	}
	return nil
}

// endsInsideQuotes reports whether a cell of the line begins with a quote that isn't closed.
func endsInsideQuotes(line string) bool {
	for more := true; more; _, line, more = strings.Cut(line, ",") {
		// A doubled quote closes the cell and opens it again.
		for strings.HasPrefix(line, `"`) {
			var closed bool
			if _, line, closed = strings.Cut(line[1:], `"`); !closed {
				return true
			}
		}
	}
	return false
}

func findColumns(header []string) (map[string]int, error) {
	positions := map[string]int{}
	for position, cell := range header {
		name := trim(cell)
		if _, seen := positions[name]; seen && slices.Contains(columns, name) {
			return nil, fmt.Errorf("the header has more than one %s column", name)
		}
		positions[name] = position
	}
	for _, column := range columns {
		if _, found := positions[column]; !found {
			return nil, fmt.Errorf("the header has no %s column", column)
		}
	}
	return positions, nil
}

// trim removes just what the reader of division lists does, so that a name that's typed the same
// way in both files matches.
func trim(cell string) string { return strings.Trim(cell, " \t") }

// readCell returns "" for a cell with nothing to see in it, such as a lone no-break space, which
// would otherwise pass for the holder of a vacant seat.
func readCell(cell string) string {
	if !strings.ContainsFunc(cell, isVisible) {
		return ""
	}
	return trim(cell)
}

func isVisible(char rune) bool {
	return !unicode.In(char, unicode.White_Space, unicode.Cc, unicode.Cf,
		unicode.Variation_Selector, unicode.Other_Default_Ignorable_Code_Point)
}
