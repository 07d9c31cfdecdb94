import divisions { Choice }
import rulings { Decision, Ruling }
import ./chamber

// Each decision is on the vote at that line, and they're on lines 1, 2, 3 and so on themselves.
fn votes_after(marks: [(Str, Str, Choice)], decisions: [(Int, Decision)]) -> List<Text> {
  (division, roll) = chamber.sitting(marks)
  var ruled = Rulings()
  for at, (line, decision) in decisions {
    ruled[division.votes[line - 1]] = Ruling { line: at + 1, decision, reason: "Why" }
  }

  apply(division, ruled, roll).votes
    .map(vote => "{vote.line} {vote.seat} {vote.member} {vote.choice.name}")
}

fn refusal(marks: [(Str, Str, Choice)], decisions: [(Int, Decision)]) -> Text {
  _ = votes_after(marks, decisions) catch InvalidFile(e) { return e.message }
  "accepted"
}

test "a stray vote may take any ruling, and keeps its line and its choice" {
  (seat, member) = each(("Nowhere", "Ada"), ("Harbour", "Ada"), ("North", "Ben"))
  marks: List<(Str, Str, Choice)> = [("South", "Ben", :aye), (seat, member, :no)]
  expect votes_after(marks, [(2, :strike)]) == ["1 South Ben aye"]
  expect votes_after(marks, [(2, :uphold)]) == ["1 South Ben aye", "2 {seat} {member} no"]
  expect votes_after(marks, [(2, :amend("East", "Cy"))]) == ["1 South Ben aye", "2 East Cy no"]
}

const both_lobbies: [(Str, Str, Choice)] = [("North", "Ada", :aye), ("North", "Ada", :no)]

test "each of a holder's several votes may be struck or upheld, but not amended" {
  expect votes_after(both_lobbies, [(1, :strike)]) == ["2 North Ada no"]
  expect votes_after(both_lobbies, [(2, :strike), (1, :uphold)]) == ["1 North Ada aye"]
  expect refusal(both_lobbies, [(each(1, 2), :amend("East", "Cy"))])
    == "line 1: a holder's own vote can't be amended"
}

test "a holder's only own vote can't be ruled on, whatever else is under their seat or name" {
  decision: Decision = each(:strike, :uphold, :amend("East", "Cy"))
  marks: List<(Str, Str, Choice)> = [
    ("North", "Ada", :aye),
    ("North", "Eve", :no),
    ("South", "Ada", :no),
  ]
  expect refusal(marks, [(2, :strike), (1, decision)])
    == "line 2: a holder's only own vote can't be ruled on"
}

test "an amendment has to come to a seat and its holder, by their exact spelling" {
  (seat, member, problem) = each(
    ("north", "Ada", "north wasn't on the roll on 2026-01-05"),
    ("Harbour", "Ada", "Harbour was vacant on 2026-01-05"),
    ("North", "Ben", "North was held by Ada on 2026-01-05, and not by Ben"),
    ("North", "Ada\u{a0}", "North was held by Ada on 2026-01-05, and not by Ada\u{a0}"),
  )

  expect refusal([("Nowhere", "Ada", :aye)], [(1, :amend(seat, member))]) == "line 1: {problem}"
}

test "an amendment can't go to a holder who has an own vote, struck or not" {
  marks = both_lobbies + [("Nowhere", "Ada", :no)]
  expect refusal(marks, [(each(1, 2), each(:strike, :uphold)), (3, :amend("North", "Ada"))])
    == "line 2: the holder of North has an own vote in this division"
}

test "of two amendments to one holder, the later in the file is at fault" {
  (first, second) = each((1, 2), (2, 1))
  to_cy = Decision.amend("East", "Cy")
  expect refusal([("Est", "Cy", :no), ("East", "Si", :no)], [(first, to_cy), (second, to_cy)])
    == "line 2: the holder of East already gets a vote from line 1"
}

test "of the strikes on all of a holder's own votes, the last in the file is at fault" {
  (first, last) = each((1, 2), (2, 1))
  marks = both_lobbies + [("North", "Eve", :no), ("South", "Ada", :no), ("North", "Eve", :aye)]
  expect refusal(marks, [
    (first, :strike),
    (3, :strike),
    (last, :strike),
    (4, :strike),
    (5, :strike),
  ]) == "line 3: this strikes the last of the holder's own votes"
}
