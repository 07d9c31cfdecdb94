import divisions { Choice }
import ./chamber

// Returns each anomaly's line and fault.
fn faults(marks: [(Str, Str, Choice)]) -> List<(Size, Fault)> {
  (division, roll) = chamber.sitting(marks)
  find(division, roll).map(anomaly => (anomaly.vote.line, anomaly.fault))
}

test "holders' own votes aren't anomalies" {
  expect faults([]).is_empty()
  expect faults([("North", "Ada", :aye), ("South", "Ben", :no), ("East", "Cy", :abstain)])
    .is_empty()
}

test "a vote that isn't the holder's is reported with the reason" {
  expect faults([("Nowhere", "Ada", :aye), ("Harbour", "Ada", :no), ("North", "Ben", :abstain)])
    == [(1, :not_on_roll), (2, :seat_vacant), (3, :held_by("Ada"))]
}

test "someone else's vote doesn't make the holder's a second one" {
  expect faults([("North", "Eve", :no), ("North", "Ada", :aye), ("North", "Eve", :no)])
    == [(1, :held_by("Ada")), (3, :held_by("Ada"))]
}

test "a holder's later votes are each compared with the first" {
  first = Vote { line: 1, seat: "North", member: "Ada", choice: :aye }
  expect faults([("North", "Ada", :aye), ("North", "Ada", :no), ("North", "Ada", :aye)])
    == [(2, :contradicts(first)), (3, :repeats(first))]
}
