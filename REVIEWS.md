# Reviews

## 2027-01-09, after "Let a plan rest runners"
**No bug found.**

What I tried, with the built program:
- The 24 given cases, and the README's figures for the example.
- 2,000 random meets: courses of 1 m to 8 km, slopes to 50%, wind to 20 m/s, overlapping narrows at the
  start and the finish, ties, empty teams, packs and rests. None crashed or hung. Every starter finished
  once, scores and tiebreaks matched a scorer that I wrote separately, `compare`'s averages matched
  `race`'s sheets, and shuffling packs, their runners or rests changed nothing. For 145 of them,
  `compare` with the suggested plan in the file printed the report that `suggest` had.
- Resting each runner against deleting her (with no variation or narrows), resting everyone, mistakes
  in `rests`, and whether neighboring seeds share a day.
- Files that are empty, cut short, doubled, piped in, or not UTF-8; repeated fields; names with accents,
  commas and other scripts; odd lengths and trials; the largest numbers; a full disk.
- Size: 5,001 profile points take 6 s, 287 runners 24 s, and `suggest` with a split every 400 m 45 s.

### For the owner to decide
None of these breaks a written rule, but each could mislead or stop a coach. The likeliest to matter
is first. "The example" is examples/invitational.json.

1. **Adding a worse plan can turn "too close to call" into a winner.** Give the example an `11 mph` wind
   and two plans: "Own pace", and "Team pack" until `1100 m`. `compare` says that they're too close to
   call. Add `{"name": "Rest Gwen", "rests": ["Gwen"]}`, and it says "Own pace scores best, 0.10 points
   lower than Rest Gwen on average", though the first two ran the same races as before. As NOTES.md says,
   only the best two are compared, and resting a seventh runner easily makes a close second. Should
   "scores best" need a clear lead over every other plan?
2. **One easy trial can reverse the answer about a pack.** Give Gwen `"1600 m in 6:55"` beside her 5 km.
   Her reserve is fitted as 15 m, and even at her own pace she runs out on every day, at about 0.62 mi.
   She's the default pacer, and a pack jogs with a pacer who has run out, so "Team pack" goes from 0.9
   points better than "Own pace" to 7.2 worse. Should so small a reserve get a warning?
3. **A slip in a rival's trial can't be seen in `compare`.** Type Hillcrest's `18:50` as `28:50`, and
   "Own pace" wins on 63% of days, not 42%. Should the report show the rivals' fitted paces?
4. **Adding a sprint makes a runner much faster over 5 km.** Alone on the flat, `"1600 m in 5:45"` gives
   19:43. With `"400 m in 1:10"` beside it she runs 18:44, and with `"100 m in 0:14"` 18:15, and the note
   that her reserve is assumed goes away. Should sprints be left out of the fit?
5. **A runner can be unable to repeat her own trial.** With `"1600 m in 7:00"` and `"5 km in 32:00"`, she
   takes 7:51 alone over a flat 1600 m, because effort stops at 150%. Beside a teammate who has run
   `"1600 m in 7:30"`, she still counts as the faster, so the teammate paces their pack and drops her.
6. **`suggest` can choose no packs when a plan in the file is clearly better.** Give the example
   `"splits": ["3 mi"]`, and add the README's suggested plan. `suggest` opens with "The search chose a
   plan that you already have: Own pace", and its report then has the added plan best by 2.64 points.
   Should the search start from the file's plans, or its first line say when one of them did better?
7. **A length with more than six decimals is refused without saying why.** An elevation of
   `"102.4000015 m"`, as a watch might export it, gets "must be a length of up to 1000 km, in m, km, ft,
   yd or mi". Neither README.md nor NOTES.md gives that limit.
8. **`"runners": []` is refused,** as NOTES.md says, though the ticket's "a pack that lists no runners is
   all of ours who start" could be read to allow it.

## 2027-01-09, a second look after "Let a plan rest runners"
**One bug found,** in the splits table. It doesn't affect scores or times.

What I tried with the built program, keeping to what the review above didn't:
- The example written in other ways: the compass turned and mirrored, the course below sea level, the wind
  in km/h, trials and narrows listed twice, and narrows cut into meters. None changed an answer, nor did
  running on one core. An extra point in the middle of each slope moved a score by 0.1 at most.
- Packs on a course that's 1 to 7 abreast all the way, long climbs, and whether better trials give a
  better time.
- `suggest` on 120 random meets, with odd names, extreme seeds and `--risk` from 0 to 100. Each of its 71
  new plans pasted back to the same report, and was named when I ran `suggest` again. On the search's own
  days, `compare` showed each within its risk, and clearly better than no packs.
- A byte order mark, CRLF, UTF-16, links, about 50 slips and odd spellings in the file, and bad options.
- Size: 499 splits take 2 s, 100 narrows 3 s, 50 plans 21 s and 20,000 races 68 s, all within 130 MB.

### Bug: "Runs out at" and "Reserve low at" can name a place where it never happens
**Input:** `compare examples/invitational.json`, unchanged. Look under "Target splits: Chase Ada".

**What it did:** It says that Bea runs out at "1.72 mi on 18% of days". That's near the foot of the long
descent, and she doesn't run out within half a mile of it in any of the 500 races. She runs out on the
way to one hilltop or the other, and the report prints the average of the two. I listed the places in
those same 500 races with a throwaway caller:

| Plan | Runner | Column | Printed | Where it happened |
|-|-|-|-|-|
| Chase Ada | Bea | Runs out at | 1.72 mi | 0.88-1.17 mi on 43 days, 2.31-2.39 mi on 45 |
| Chase Ada | Cleo | Runs out at | 1.68 mi | 0.86-1.18 mi on 54 days, 2.31-2.39 mi on 52 |
| Middle pack | Cleo | Runs out at | 1.64 mi | 0.96-1.18 mi on 20 days, 2.31-2.39 mi on 16 |
| Chase Ada | Bea | Reserve low at | 1.86 mi | 0.71-1.42 mi on 185 days, 2.07-2.76 mi on 315 |
| Chase Ada | Cleo | Reserve low at | 1.58 mi | 0.69-1.41 mi on 268 days, 1.87-2.60 mi on 232 |

To see single days, add `--races 1 --seed 24` (Bea runs out at 0.95 mi) or `--races 1 --seed 4` (2.33 mi).

**The right answer:** A place where it does happen, which for Bea is about 1.1 mi or about 2.35 mi.
SPEC.md asks for "showing where each runner's reserve gets low". The report's legend calls the splits
averages, but not these two columns, and "1.72 mi on 18% of days" reads as something that happened there.
A coach would warn Bea about the descent and not the climbs. She'd also think that Bea is safe until the
pack has broken up at 1 mi and the first hill is behind her, which is wrong on half of the bad days.

### For the owner to decide
These are in addition to the eight above.

9. **On a long climb, "Own pace" runs out even on a usual day, which makes a pack look good.** Take the
   example with no wind, no narrows, both variations 0, and a profile of 0 m at the start, 125 m at
   `2500 m` and 0 m at `5 km`. At their own pace all seven run out before the top, and those are their
   target splits. "Team pack" wins by 9 points. A better runner can lose by it too: alone on that
   course, trials of 5:41 and 20:05 (1600 m and 5 km) give 21:42, and 5:43 and 20:15 give 21:13. NOTES.md
   does say that she pushes on hard ground. Should she push only as far as her reserve will last?
10. **`"until": "1 m"`, typed for `"1 mi"`, is raced as a pack of one meter.** In the example's "Team pack"
    it changes the verdict from "Team pack scores best" to "Middle pack scores best", and the report never
    says where a pack ends. Rule 7 excuses only slips in trials. Should so short a pack be refused, or
    should the report list each plan's packs?
11. **Rounding can settle which of two equal times is the slower.** Give Gwen `"5 km in 21:20"`, the same as
    Faye. Faye becomes the default pacer on the 5 km course, though she's earlier in the team's list. Their
    reserves differ, so they may not be "exactly equal", and it moves the score by only 0.1.
