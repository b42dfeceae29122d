# Notes

## Rules that must always hold
1. A team's score is exactly the sum of its scorers' places, under the rules that I supplied.
2. A team with too few finishers gets no score and no team place.
3. A lower score always beats a higher one. My tiebreaks only settle equal scores, in my order.
4. A runner whose reserve is empty slows down, whatever the plan asks of her, and nobody spends
   reserve that she doesn't have.
5. Every plan faces the same good and bad days, and the same file and seed give the same answer.
6. Nobody passes in a single-file stretch.
7. A mistake in my meet file is pointed out, and never raced as if I had meant it. The limit is a
   slip in a trial that passes every rule for trials, which can't be told from a real time.
8. A runner pays for all the ground that she covers, however short the hill.
9. Nobody is raced on trials that contradict each other: one is at least 1.5 times as long as
   another, and at the same pace or a faster one.
10. Nobody is raced without a trial of at least 1500 m, or of the course's length if that's shorter.
11. No plan is called best from fewer than 30 races, and no two are called too close.
12. A suggested plan is always accepted when I paste it into the file, and `compare` then prints the
    very report that `suggest` did.
13. A suggested plan is safe over the 100 search races, and never scores worse there than no packs.
    It's unsafe if any of our runners, packed or not, runs out on more days than she does with no
    packs, by more than `--risk` percent of the races.
14. No day that picks a suggested plan is a day that reports on it.
15. The meet file is never changed.
16. Under a plan that rests her, a runner takes no place, shelters nobody and blocks nobody.
17. Everyone else starts and finishes, exactly once.
18. Reordering a pack's runners changes no answer.
19. Alone, at her own pace and with no variation, nobody with a reserve of 10 m or more runs out, on
    any course.
20. Every place printed for a reserve getting low or running out is one where that happened in some
    race.
21. No plan is called best while another is too close to it to call.

## Other rules that a user would notice
- The meet file supplies the scoring and tiebreak rules, and has to state them.
- An incomplete team's runners take no places, unless the file asks for overall places.
- An empty reserve lowers both speed and effort, so it slows a runner even at the top of a hill.
- Trials are fitted by least squares to `distance = sustainable speed × time + reserve`. If the
  longest is less than 1.5 times the shortest, the reserve is taken to be 200 m.
- Trials are refused if they leave under 1 m of reserve, give a sustainable speed outside 0.5 to
  6.5 m/s, or include one that's beyond the world record: over 12 m/s, or further than 6.5 m/s for its
  time and 250 m more, such as 5 km in 12:10. That goes for invented runners too.
- Where a trial has to be as long as the course, the message gives that length as the file spells it,
  such as "at least 0.5 mi".
- A slope over 50%, a wind over 20 m/s and a length over 1000 km are refused.
- Lengths and wind speeds are rounded before any limit is applied, with an exact half going to the even
  millimeter, or millimeter a second.
- Names are compared without regard to case, and a runner can be in only one pack of a plan.
- A runner's effort is at most 150% of her sustainable speed. Easing off refills the reserve by a
  quarter of the slack. Once it's empty she's held to 90% until a fifth of it is back. It counts as
  empty when what's left can't pay for another millimeter of the ground ahead.
- A grade g multiplies the cost of running by `1 + 3.3g + 18g²`. The air's cost is worked out for a
  runner at 4.5 m/s, and is the same for everyone.
- Shelter is 0.5 to 3 m behind a runner of any team. There's none in the last 200 m.
- She starts at her usual day's pace, and has adjusted to a good or a bad day by halfway. She pushes
  on hard ground and eases off on easy ground, by up to a tenth of her effort.
- At her own pace, on any team and also as a pacer, she doesn't push whenever her reserve is low: 20%
  of that day's, or less. She holds the effort that spends the rest evenly, and still eases off on easy
  ground. For rule 19, until the last 50 m she also keeps back enough for a millimeter of the course's
  hardest ground, which is 13 mm of reserve at most.
- Where N fit abreast, she stays 1.5 m behind the Nth runner ahead of her, so a crowd queues to get in.
- A pack goes at its pacer's own pace, with its strongest runner a stride ahead. Members change pace
  by up to a tenth to keep their places, but don't wait where the pack can't fit abreast. Any but the
  pacer who empties her reserve leaves the pack for good.
- Of two who are exactly equal, the one who's earlier in the team's list counts as the faster, both
  for taking the wind and for the default pacer.
- A pack stays with a pacer who has run out, and jogs with her.
- Naming a rested runner as a pack's pacer is a mistake, like listing her in it. `"runners": []` is a
  pack of nobody, and is refused.
- Everyone who starts finishes, so a team is incomplete only if it enters too few, or a plan rests too
  many. If ours is, it still gets splits. A plan may even rest everyone.
- If the first plan rests too many to score, the others are set against the first that scores.
- If just one of several plans has a team score, the verdict says only that.
- There are no dead heats. Of two who finish in the same millisecond, the one who was ahead wins, and
  the order off the start line is part of the seeded day.
- Teams that no tiebreak separates share a place, and a shared first place counts as a win.
- Days are dealt to runners in the file's order, so adding or moving a runner deals them afresh.
  Resting one doesn't: the others keep their days, and their order off the start line.
- "Reserve low at" and "Runs out at" are where it first happened in a race. Of the n days on which it
  did, the n/10 earliest and the n/10 latest are dropped, rounding down, and the range runs from the
  first to the last that remain. If they print alike, there's one figure.
- "Usually" is the range of the middle 80% of scores. Two plans are too close to call if their
  day-by-day difference is within two standard errors.
- The plan with the lowest average is called best only if it leads every other scoring plan by more
  than that. If not, the verdict names the first that it doesn't, from the lowest average up, with
  equals in my order. If that's the runner-up, both "score best". If it's a later one, the plan only
  "scores lowest".
- `suggest` ranks our runners as for a default pacer, by their usual time over the course's length on
  the flat, with equals in file order. It packs only as many as the scorers and displacers together.
- The search starts with no packs, and runs the next seed's races, or seed 0's after the largest. In
  each round, every candidate whose runners are still unpacked is added to the packs so far for races
  1 to 20, and the ten safe ones with the lowest totals run races 1 to 100. The lowest that's still
  safe is chosen if it beats the packs so far by more than two standard errors. If not, the search ends.
- Equal totals go to the pack that ends sooner, then the smaller one, then the one with faster
  runners, then the faster pacer.
- A suggestion lists its packs in the order chosen, and their runners fastest first. Its ends are spelled
  as in the splits table's heading, or as the profile spells the finish. Its name is the first free one
  of "Suggested", "Suggested 2" and so on.
- If my plans already have the chosen runners, pacers and ends, however written or ordered, the first
  such plan that rests nobody is named and nothing is added. Ends are the same if they're equal to the
  millimeter.
- If our whole team is too few to score, `suggest` says only that, and exits with 0.
