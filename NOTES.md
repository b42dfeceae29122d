# Notes

## Rules that must always hold
1. A team's score is exactly the sum of its scorers' places, under the rules that I supplied. A team
   with too few finishers gets no score and no team place.
2. A lower score always beats a higher one. My tiebreaks only settle equal scores, in my order.
3. A runner pays for all the ground that she covers, however short the hill, and never spends reserve
   that she doesn't have. Once it's empty she slows down, whatever the plan asks of her.
4. Alone, at her own pace and with no variation, nobody with a reserve of 10 m or more runs out, on
   any course.
5. Nobody passes in a single-file stretch.
6. A runner whom a plan rests takes no place, shelters nobody and blocks nobody. Everyone else starts
   and finishes, exactly once.
7. Every plan faces the same good and bad days. The same file and seed give the same answer, and so
   does that file with a pack's runners reordered.
8. The meet file is never changed. A mistake in it is pointed out, and never raced as if I had meant
   it. The limit is a slip in a trial that passes every rule for trials, which can't be told from a
   real time.
9. Nobody is raced without a trial of at least 1500 m, or of the course's length if that's shorter.
   Nor is she raced on trials that contradict each other: one is at least 1.5 times as long as another,
   and at the same pace or a faster one.
10. No plan is called best while another is too close to it to call. From fewer than 30 races, none is
    called best and no two are called too close.
11. Every place printed for a reserve getting low or running out is one where that happened in some
    race.
12. A suggested plan is always accepted when I paste it into the file, and `compare` then prints the
    very report that `suggest` did.
13. A suggested plan is safe over the 100 search races, and never scores worse there than no packs.
    It's unsafe if any of our runners, packed or not, runs out on more days than she does with no
    packs, by more than `--risk` percent of the races.
14. No day that picks a suggested plan is a day that reports on it.

## Other rules that a user would notice

### The meet file
- Trials are fitted by least squares to `distance = sustainable speed × time + reserve`. If the
  longest is less than 1.5 times the shortest, the reserve is taken to be 200 m.
- Trials are refused if they leave under 1 m of reserve, give a sustainable speed outside 0.5 to
  6.5 m/s, or include one that's beyond the world record: over 12 m/s, or further than 6.5 m/s for its
  time and 250 m more, such as 5 km in 12:10. That goes for invented runners too.
- Where a trial has to be as long as the course, the message gives that length as the file spells it,
  such as "at least 0.5 mi".
- A slope over 50%, a wind over 20 m/s and a length over 1000 km are refused.
- Lengths and wind speeds are rounded before any limit is applied, with an exact half going to the even
  millimeter, or millimeter a second.
- Names are compared without regard to case, and a runner can be in only one pack of a plan.
- `"runners": []` is a pack of nobody, and is refused. A plan may rest everyone.
- Of several mistakes, only the first is reported, in this order: the format, the profile, the narrows,
  the teams' names, our team, any runner whose trials are all too short, each team's other trials and
  then its runners' names, the plans' names, the splits, and each plan.

### The race
- A runner's effort is at most 150% of her sustainable speed. Easing off refills the reserve by a
  quarter of the slack.
- A reserve counts as empty when what's left can't pay for another millimeter of the ground ahead. That
  lowers her speed as well as her effort, even at the top of a hill, and she's held to 90% until a fifth
  of it is back.
- A grade g multiplies the cost of running by `1 + 3.3g + 18g²`. The air's cost is worked out for a
  runner at 4.5 m/s, and is the same for everyone.
- Shelter is 0.5 to 3 m behind a runner of any team. There's none in the last 200 m.
- She starts at her usual day's pace, and has adjusted to a good or a bad day by halfway. She pushes
  on hard ground and eases off on easy ground, by up to a tenth of her effort.
- A reserve is low at 20% of that day's, or less. At her own pace, on any team and also as a pacer, she
  then holds the effort that spends the rest evenly, and still eases off on easy ground. For rule 4,
  until the last 50 m she also keeps back enough for a millimeter of the course's hardest ground, which
  is 13 mm of reserve at most.
- Where N fit abreast, she stays 1.5 m behind the Nth runner ahead of her, so a crowd queues to get in.
- A pack goes at its pacer's own pace, even if she has run out and is jogging, with its strongest runner
  1.5 m ahead. Members change pace by up to a tenth to keep their places, but don't wait where the pack
  can't fit abreast. Any but the pacer who runs out leaves the pack for good.
- Of two who are exactly equal, the one who's earlier in the team's list counts as the faster, for
  taking the wind, for the default pacer and in the search.
- There are no dead heats. Of two who finish in the same millisecond, the one who was ahead wins. The
  order off the start line is part of the seeded day, and resting a runner doesn't change the others'.
- Days are dealt to runners in the file's order, so adding or moving a runner deals them afresh.

### The report
- A shared first place counts as a win.
- Our team gets splits even if it enters too few to score.
- If the first plan rests too many to score, the others are set against the first that scores. If just
  one of several plans has a team score, the verdict says only that.
- "Reserve low at" and "Runs out at" are where it first happened in a race. Of the n days on which it
  did, the n/10 earliest and the n/10 latest are dropped, rounding down, and the range runs from the
  first to the last that remain. If they print alike, there's one figure.
- Two plans are too close to call if their day-by-day difference is within two standard errors. If any
  is too close to the plan with the lowest average, the verdict names the first, from the lowest average
  up, with equals in my order. If that's the runner-up, both "score best". If it's a later one, the plan
  only "scores lowest".

### The search
- `suggest` ranks our runners as for a default pacer, by their usual time over the course's length on
  the flat.
- The search starts with no packs, and the seed after the largest is 0. In each round, every candidate
  whose runners are still unpacked is added to the packs so far for races 1 to 20, and the ten safe ones
  with the lowest totals run races 1 to 100. The lowest that's still safe is chosen if it beats the
  packs so far by more than two standard errors. If not, the search ends.
- Equal totals go to the pack that ends sooner, then the smaller one, then the one with faster
  runners, then the faster pacer.
- A suggestion lists its packs in the order chosen, and their runners fastest first. Its ends are spelled
  as in the splits table's heading, or as the profile spells the finish. Its name is the first free one
  of "Suggested", "Suggested 2" and so on.
- A plan of mine is the chosen one if it rests nobody and has the same runners, pacers and ends, to the
  millimeter, however they're written or ordered. The first such plan is named.
