import ./helpers { small_meet, small_meet_with }
import ./standings { Standing }

fn scoring(scores: [Int]) -> PlanTotals {
  PlanTotals { standings: scores.map(score => Standing { score, place: 1 }), runners: [] }
}

test "the usual range leaves out the best and worst tenth" {
  expect usual_range(scoring([99, 20, 21, 22, 23, 24, 25, 26, 27, 15])) == "20-27"
  expect usual_range(scoring([40])) == "40-40"
}

test "the verdict names the lower score, unless chance could explain it" {
  entered = meet.read(small_meet)
  expect verdict(entered, [scoring([30, 60]), scoring([28, 58])])
    == "Pack scores best, 2.00 points lower than Own pace on average.\n"
  expect verdict(entered, [scoring([30, 60]), scoring([27, 61])]).contains("too close to call")
  expect verdict(entered, [scoring([30, 60])]).starts_with("Add a second plan")
}

test "an incomplete team is told why it has no score" {
  text = compare(meet.read(small_meet_with(`"scorers": 2`, `"scorers": 4`)), 1, 3)
  expect text.contains("Reds has 3 runners and needs 4 to score") and not text.contains("Wins")
}
