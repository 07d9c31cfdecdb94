import ./chamber

// Returns the ayes, noes, abstentions, absences and vacancies.
fn columns(marks: [(Str, Str, Choice)]) -> List<Int> {
  (division, roll) = chamber.sitting(marks)
  tally = Tally.of(division, roll)
  [tally.ayes, tally.noes, tally.abstentions, tally.absences, tally.vacancies]
}

test "each seat goes in its own column" {
  expect columns([("North", "Ada", :aye), ("South", "Ben", :no), ("East", "Cy", :abstain)])
    == [1, 1, 1, 1, 1]
  expect columns([("North", "Ada", :aye), ("South", "Ben", :aye), ("East", "Cy", :no)])
    == [2, 1, 0, 1, 1]
}

test "with no votes, the vacant seat still isn't absent" { expect columns([]) == [0, 0, 0, 4, 1] }

test "a vote that isn't the holder's counts for nothing" {
  (seat, member) = each(("Nowhere", "Ada"), ("Harbour", "Ada"), ("Harbour", ""), ("North", "Ben"))
  expect columns([(seat, member, each(Choice.all))]) == [0, 0, 0, 4, 1]
}

test "someone else's vote doesn't displace the holder's" {
  expect columns([("North", "Eve", :no), ("North", "Ada", :aye), ("North", "Eve", :no)])
    == [1, 0, 0, 3, 1]
}

test "a vote that's recorded twice counts once" {
  expect columns([("North", "Ada", :no), ("North", "Ada", :no)]) == [0, 1, 0, 3, 1]
}

test "a holder who is recorded in two ways abstains, whichever came first" {
  first = each(Choice.all)
  second = each(Choice.all.filter(choice => choice != first))
  expect columns([("North", "Ada", first), ("North", "Ada", second)]) == [0, 0, 1, 3, 1]
}
