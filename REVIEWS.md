# Reviews

## 2027-01-09, after "Let a plan rest runners"
**No bug found.**

What I tried, with the built program:
- The 24 given cases, and the README's figures for the example.
- 2,000 random meets: courses of 1 m to 8 km, slopes to 50%, wind to 20 m/s, overlapping narrows at the
  start and the finish, ties, empty teams, packs and rests. None crashed or hung. Every starter finished
  once, scores and tiebreaks matched a scorer that I wrote separately, `compare`'s averages matched
  `race`'s sheets, and shuffling packs, their runners or rests changed nothing. For 145 of them,
  `compare` with the suggested plan in the file printed the report that `suggest` had.
- Resting each runner against deleting her (with no variation or narrows), resting everyone, mistakes
  in `rests`, and whether neighboring seeds share a day.
- Files that are empty, cut short, doubled, piped in, or not UTF-8; repeated fields; names with accents,
  commas and other scripts; odd lengths and trials; the largest numbers; a full disk.
- Size: 5,001 profile points take 6 s, 287 runners 24 s, and `suggest` with a split every 400 m 45 s.

### For the owner to decide
None of these breaks a written rule, but each could mislead or stop a coach. The likeliest to matter
is first. "The example" is examples/invitational.json.

1. **Adding a worse plan can turn "too close to call" into a winner.** Give the example an `11 mph` wind
   and two plans: "Own pace", and "Team pack" until `1100 m`. `compare` says that they're too close to
   call. Add `{"name": "Rest Gwen", "rests": ["Gwen"]}`, and it says "Own pace scores best, 0.10 points
   lower than Rest Gwen on average", though the first two ran the same races as before. As NOTES.md says,
   only the best two are compared, and resting a seventh runner easily makes a close second. Should
   "scores best" need a clear lead over every other plan?
2. **One easy trial can reverse the answer about a pack.** Give Gwen `"1600 m in 6:55"` beside her 5 km.
   Her reserve is fitted as 15 m, and even at her own pace she runs out on every day, at about 0.62 mi.
   She's the default pacer, and a pack jogs with a pacer who has run out, so "Team pack" goes from 0.9
   points better than "Own pace" to 7.2 worse. Should so small a reserve get a warning?
3. **A slip in a rival's trial can't be seen in `compare`.** Type Hillcrest's `18:50` as `28:50`, and
   "Own pace" wins on 63% of days, not 42%. Should the report show the rivals' fitted paces?
4. **Adding a sprint makes a runner much faster over 5 km.** Alone on the flat, `"1600 m in 5:45"` gives
   19:43. With `"400 m in 1:10"` beside it she runs 18:44, and with `"100 m in 0:14"` 18:15, and the note
   that her reserve is assumed goes away. Should sprints be left out of the fit?
5. **A runner can be unable to repeat her own trial.** With `"1600 m in 7:00"` and `"5 km in 32:00"`, she
   takes 7:51 alone over a flat 1600 m, because effort stops at 150%. Beside a teammate who has run
   `"1600 m in 7:30"`, she still counts as the faster, so the teammate paces their pack and drops her.
6. **`suggest` can choose no packs when a plan in the file is clearly better.** Give the example
   `"splits": ["3 mi"]`, and add the README's suggested plan. `suggest` opens with "The search chose a
   plan that you already have: Own pace", and its report then has the added plan best by 2.64 points.
   Should the search start from the file's plans, or its first line say when one of them did better?
7. **A length with more than six decimals is refused without saying why.** An elevation of
   `"102.4000015 m"`, as a watch might export it, gets "must be a length of up to 1000 km, in m, km, ft,
   yd or mi". Neither README.md nor NOTES.md gives that limit.
8. **`"runners": []` is refused,** as NOTES.md says, though the ticket's "a pack that lists no runners is
   all of ours who start" could be read to allow it.
