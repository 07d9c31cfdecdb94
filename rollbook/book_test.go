package rollbook

import (
	"slices"
	"testing"
	"time"
)

func january(day int) time.Time { return time.Date(2026, time.January, day, 0, 0, 0, 0, time.UTC) }

func TestTheRollFollowsEachChangeFromItsOwnDate(t *testing.T) {
	// The dates are out of order on purpose.
	book, err := New([]Change{
		{Date: january(6), Kind: Fill, Seat: "North", Holder: "Cy"},
		{Date: january(2), Kind: Create, Seat: "North", Holder: "Ada"},
		{Date: january(2), Kind: Create, Seat: "South", Holder: "Ben"},
		{Date: january(4), Kind: Vacate, Seat: "North"},
		{Date: january(9), Kind: Create, Seat: "South"},
		{Date: january(8), Kind: Merge, Seat: "South", Into: "North"},
		{Date: january(10), Kind: Vacate, Seat: "North"},
		{Date: january(10), Kind: Fill, Seat: "North", Holder: "Di"},
	})
	if err != nil {
		t.Fatal(err)
	}

	for day, want := range map[int][]Seat{
		1:  nil,
		2:  {{"North", "Ada"}, {"South", "Ben"}},
		3:  {{"North", "Ada"}, {"South", "Ben"}},
		4:  {{"North", ""}, {"South", "Ben"}},
		6:  {{"North", "Cy"}, {"South", "Ben"}},
		8:  {{"North", "Cy"}},
		9:  {{"North", "Cy"}, {"South", ""}},
		10: {{"North", "Di"}, {"South", ""}},
		31: {{"North", "Di"}, {"South", ""}},
	} {
		if got := book.On(january(day)); !slices.Equal(got, want) {
			t.Errorf("on day %d, got %v, want %v", day, got, want)
		}
	}
}

func TestAChangeThatCouldNotHaveHappenedIsRefused(t *testing.T) {
	opening := []Change{
		{Date: january(1), Kind: Create, Seat: "Held", Holder: "Ada"},
		{Date: january(1), Kind: Create, Seat: "Empty"},
		{Date: january(1), Kind: Create, Seat: "Gone"},
		{Date: january(1), Kind: Merge, Seat: "Gone", Into: "Held"},
	}

	for want, change := range map[string]Change{
		"the change must be create, vacate, fill or merge":           {Kind: "split", Seat: "Held"},
		"the seat can't be blank":                                    {Kind: Create},
		"fill needs a holder":                                        {Kind: Fill, Seat: "Empty"},
		"vacate takes no holder":                                     {Kind: Vacate, Seat: "Held", Holder: "Ada"},
		"merge takes no holder":                                      {Kind: Merge, Seat: "Held", Holder: "Ada", Into: "Empty"},
		"merge needs a seat to merge into":                           {Kind: Merge, Seat: "Held"},
		"create takes no seat to merge into":                         {Kind: Create, Seat: "New", Into: "Held"},
		"can't create Empty on 2026-01-02: it's already on the roll": {Kind: Create, Seat: "Empty"},
		"can't vacate Empty on 2026-01-02: it's already vacant":      {Kind: Vacate, Seat: "Empty"},
		"can't vacate New on 2026-01-02: it isn't on the roll":       {Kind: Vacate, Seat: "New"},
		"can't fill Held on 2026-01-02: it's held by Ada":            {Kind: Fill, Seat: "Held", Holder: "Ben"},
		"can't fill Gone on 2026-01-02: it isn't on the roll":        {Kind: Fill, Seat: "Gone", Holder: "Ben"},
		"can't merge Gone on 2026-01-02: it isn't on the roll":       {Kind: Merge, Seat: "Gone", Into: "Held"},
		"can't merge Held on 2026-01-02: Gone isn't on the roll":     {Kind: Merge, Seat: "Held", Into: "Gone"},
		"can't merge Held on 2026-01-02: a seat can't absorb itself": {Kind: Merge, Seat: "Held", Into: "Held"},
	} {
		change.Line, change.Date = 7, january(2)
		_, err := New(append(slices.Clone(opening), change))
		if err == nil || err.Error() != "line 7: "+want {
			t.Errorf("got %v, want %s", err, want)
		}
	}
}

// A sort that isn't stable only shows itself on a longer history.
func TestChangesOfOneDateKeepTheirOrder(t *testing.T) {
	changes := []Change{{Date: january(1), Kind: Create, Seat: "North"}}
	for day := 31; day > 1; day-- {
		changes = append(changes,
			Change{Date: january(day), Kind: Fill, Seat: "North", Holder: "Ada"},
			Change{Date: january(day), Kind: Vacate, Seat: "North"})
	}
	if _, err := New(changes); err != nil {
		t.Fatal(err)
	}
}
