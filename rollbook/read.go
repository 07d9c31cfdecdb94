package rollbook

import (
	"encoding/csv"
	"fmt"
	"io"
	"slices"
	"strings"
	"time"
	"unicode"
)

var columns = []string{"date", "change", "seat", "holder", "into"}

// Parse reads a history from CSV text. Its header names the columns date, change, seat, holder and
// into, in any order, and any other columns are ignored.
func Parse(text string) (*Book, error) {
	if err := checkLineEndings(text); err != nil {
		return nil, err
	}

	reader := csv.NewReader(strings.NewReader(strings.TrimPrefix(text, "\ufeff")))
	header, err := reader.Read()
	if err != nil && err != io.EOF {
		return nil, err
	}
	positions, err := findColumns(header)
	if err != nil {
		return nil, err
	}

	var changes []Change
	for {
		row, err := reader.Read()
		if err == io.EOF {
			return New(changes)
		}
		if err != nil {
			return nil, err
		}

		line, _ := reader.FieldPos(0)
		cell := func(column string) string { return readCell(row[positions[column]]) }
		date, err := time.Parse(time.DateOnly, cell("date"))
		if err != nil {
			return nil, fmt.Errorf("line %d: the date must be a real one, written as YYYY-MM-DD", line)
		}
		changes = append(changes, Change{
			Line:   line,
			Date:   date,
			Kind:   Kind(cell("change")),
			Seat:   cell("seat"),
			Holder: cell("holder"),
			Into:   cell("into"),
		})
	}
}

// checkLineEndings refuses a CR outside quotes that doesn't begin a CR LF, as the reader of
// division lists does. encoding/csv would keep it as part of a name, or as a vacant seat's holder.
func checkLineEndings(text string) error {
	line, quoted := 1, false
	for at, char := range text {
		switch {
		case char == '"':
			quoted = !quoted
		case char == '\n':
			line++
		case char == '\r' && !quoted && !strings.HasPrefix(text[at:], "\r\n"):
			return fmt.Errorf("line %d: a CR isn't followed by an LF", line)
		}
	}
	return nil
}

func findColumns(header []string) (map[string]int, error) {
	positions := map[string]int{}
	for position, cell := range header {
		name := trim(cell)
		if _, seen := positions[name]; seen && slices.Contains(columns, name) {
			return nil, fmt.Errorf("the header has more than one %s column", name)
		}
		positions[name] = position
	}
	for _, column := range columns {
		if _, found := positions[column]; !found {
			return nil, fmt.Errorf("the header has no %s column", column)
		}
	}
	return positions, nil
}

// trim removes just what the reader of division lists does, so that a name that's typed the same
// way in both files matches.
func trim(cell string) string { return strings.Trim(cell, " \t") }

// readCell returns "" for a cell with nothing to see in it, such as a lone no-break space, which
// would otherwise pass for the holder of a vacant seat.
func readCell(cell string) string {
	if !strings.ContainsFunc(cell, isVisible) {
		return ""
	}
	return trim(cell)
}

func isVisible(char rune) bool {
	return !unicode.In(char, unicode.White_Space, unicode.Cc, unicode.Cf,
		unicode.Variation_Selector, unicode.Other_Default_Ignorable_Code_Point)
}
