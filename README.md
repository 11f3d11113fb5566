# strata
Chooses size bands and sample counts for a skewed population, such as firms, files or farms. Give it each unit's size, the response rate that you expect and a precision target. It finds where to cut, which giants to include for certain, and how few of the rest to draw. Then it draws the sample and weights it.

Add it to a project with `stet add PATH_TO_THIS_FOLDER survey/strata`.

```stet
import survey/strata

fn main() {
  // A unit is an index into this list. Sizes are whole numbers, so scale any fractions up.
  hectares = [4, 900, 2, 7, 3, 3, 12, 5, 1, 950, 9, 4, 15, 6, 2, 11, 1020, 8, 5, 7]
  plan = strata.plan(hectares, strata.Goal { cv: 0.02, response_rate: 0.95 })
  for band in plan.bands {
    Console.print("{band.smallest()} to {band.largest()}: draw {band.draws} of {band.units.size}")
  }

  Console.print("CV {plan.cv.to_fixed(3)}, or {plan.saving.simple_cv.to_fixed(3)} without bands")
  Console.print("chance of no total {plan.chance_of_no_total.to_fixed(4)}")

  // Use a fresh seed for a real survey, and keep it, so that the draw can be repeated.
  sample = plan.draw(2027)

  // Ask each pick's unit. Here one doesn't answer, so the others are weighted up.
  answered = sample.picks.map(pick => pick.unit).filter(unit => unit != 9)
  total = sample.reweight(answered).map(pick => pick.weight * F64(hectares[pick.unit])).sum()
  Console.print("about {total.to_fixed(0)} hectares")
}
```
```text
1 to 15: draw 2 of 17
900 to 1020: draw 3 of 3
CV 0.017, or 0.940 without bands
chance of no total 0.0026
about 3016 hectares
```
demo/main.stet is a longer example, with 5,000 firms.

## When what you measure only roughly follows size
That plan supposes that what you measure is exactly in proportion to size. If it isn't, give the goal a `noise`, which you can work out from a pilot or a past survey.

```stet
import survey/strata

fn main() {
  // Each pair is a firm's size and what it reported last year, in any unit.
  past = [(120, 3.1), (45, 0.8), (900, 30.5), (300, 5.2), (2000, 61.0), (75, 2.6), (0, 0.0)]
  noise = strata.noise_of(past)
  Console.print("noise {noise.to_fixed(2)}")

  sizes = List.filled_by(5000, k => 1_000_000 / (k + 1))
  plan = strata.plan(sizes, strata.Goal { cv: 0.02, noise })
  Console.print("{plan.total_draws()} draws give a CV of {plan.cv.to_fixed(3)}")

  // A small pilot can be well out, so see what the plan would give if the noise were higher.
  Console.print("or {plan.cv_at_noise(0.5).to_fixed(3)} at a noise of 0.5")
}
```
```text
noise 0.29
146 draws give a CV of 0.020
or 0.029 at a noise of 0.5
```
Each unit's measurement is supposed to be proportional to its size on average, and to stray from that independently, with a standard deviation of `noise` times that average. That has two limits:
- A unit of size 0 is supposed to measure 0. If it may not, see the next section.
- The CV is an average over how the measurements may fall. For the ones that you really meet, the plan may be more precise or less.

## When a unit on record as 0 may measure more
Give such units about what you expect them to measure on average, on the scale of the sizes. Say that beside the 5,000 sizes above you have 1,000 units on record as 0, and you expect every tenth to measure as much as a firm of size 5,000. Then give each a size of 500, both in the plan and in your past pairs. For a `cv` of 0.02, that takes 689 draws and really gives 0.019.
- A token size doesn't help. With a size of 1, the same survey takes 2,905 draws and really gives 0.11.
- The noise from past pairs can't show what units of size 0 measured, since `noise_of` leaves those pairs out. It may return 0 however much they've grown.
- One noise covers every unit, and these often stray far more than the rest, so the real CV can still be over your target. To be safe, work out the noise from their pairs alone too, and use the higher.

## When one answer could swamp your total
A plan draws few of the smallest units, so each of those picks may stand for hundreds. If one has grown since its size was recorded, its answer is multiplied by all of that weight. A `max_weight` limits how many units one pick may stand for.

```stet
import survey/strata

fn main() {
  sizes = List.filled_by(5000, k => 1_000_000 / (k + 1))
  for max_weight in [1000, 100, 50, 25] {
    plan = strata.plan(sizes, strata.Goal { cv: 0.02, noise: 0.3, max_weight })
    heaviest = plan.bands.map(band => band.weight()).max() else never
    Console.print("{plan.total_draws()} draws, with weights up to {heaviest.to_fixed(0)}")
  }
}
```
```text
149 draws, with weights up to 156
153 draws, with weights up to 100
178 draws, with weights up to 50
254 draws, with weights up to 25
```
It costs draws. A band gets at least its units / `max_weight`, rounded up, even if its sizes are all 0. So a limit of 25 takes at least one unit in 25, and a limit of 1 asks everyone. The cuts move to keep that cost down, and `plan.cv` may end up well under your target. A limit never puts a target out of reach.
- The limit is on the weights that suppose that everyone answers. Those from `reweight` may be higher: if 4 of a band's 5 picks answer, a weight of 20 becomes 25. To leave room for that, lower the limit.
- The simple sample in `plan.saving` keeps to the limit too. So to see what a limit costs, plan with it and without.

## When a survey may end with no total
If any band gets no answer, nobody can stand in for it, and the survey has no total. So look at `plan.chance_of_no_total` before you draw. It supposes that each pick answers independently at your response rate, and it's 0 at full response. It's only reported, and the search doesn't try to keep it down.

`silence_risk` limits each band's own chance, so many bands can add up to far more. The 5,000 sizes above, at a `cv` of 0.019, 90% response and a `max_bands` of 40, take just 88 draws, but 31% of those surveys have no total. To lower the chance:
- Allow fewer bands. With 20 it's 3%, for 270 draws.
- Raise `min_draws`. With 3 it's 10%, for 106 draws. That can't help a band that's already taken whole.
- Lower `silence_risk`. The chance is at most `max_bands` times that, unless the whole population is too small for it. But bands then have to be larger, which may put your target out of reach.

## From a margin of error to a CV
**To be safe at 95% confidence, divide your margin by 6.4.** So for ±4%, ask for a `cv` of 0.04 / 6.4. That holds for any shape of error and at any response rate, among the surveys that have a total, so long as your sizes, noise and response rate are right. It may take many more draws than the usual rule, or be refused, and accepting a refusal's looser CV widens the margin to match.

The usual rule, 0.04 / 1.96, is only approximate. It supposes that errors follow a bell curve, and it fails when a few answers decide the total. Take 100 units of size 1, one of 950 and one of 1050, at 90% response. Whenever just one giant answers, the total is 4.8% out, and that's 18% of surveys, even at a `cv` of 0.04 / 1.96 / 1.28.

The 6.4 is √20 × √2, rounded up. By Chebyshev's inequality, at most one total in 20 is out by √20 standard errors, and chance in how many answer can make the standard error at most √2 times the prediction.

## The goal
| Field | Default | Meaning |
|-|-|-|
| `cv` | | The most that the total's standard error may be, as a share of the total. For a margin such as ±4%, see "From a margin of error to a CV". |
| `response_rate` | 1.0 | The share of the units drawn that you expect to answer. |
| `max_bands` | 6 | The most bands, including those that are taken whole. It has to be from 1 to 128. |
| `min_draws` | 2 | The fewest draws in a band that isn't taken whole. |
| `silence_risk` | 0.01 | The greatest chance that a band may have of getting no answer. It sets the fewest units and draws in a band, which is 3 at 80% response and 7 at 50%. |
| `noise` | 0.0 | How far a measurement strays from being proportional to size, where 0.3 is 30%. It has to be from 0 to 100. |
| `max_weight` | no limit | The most units that one pick may stand for. It's a whole number, and has to be at least 1. The default is `Int.max_value()`. |

## What you get
| Call | Result |
|-|-|
| `plan(sizes, goal)` | A Plan, with `bands`, the predicted `cv`, `chance_of_no_total`, `total_draws()` and `saving`. It fails with `InvalidInput`, or with `Unreachable`, which has the `best_cv` that you could ask for and a `sufficient_response_rate`, the least at which the same call gives a plan. Its `is_noise_too_high` says that noise alone puts the target out of reach at your response rate, so no bands could help. |
| `plan.bands[i]` | A Band, with `units`, `sizes`, `draws`, `smallest()`, `largest()`, `weight()` and `is_certain()`. |
| `plan.saving` | `simple_draws` is what a simple random sample would take, and `draws_saved` is the difference. Both are none if no simple sample can meet the target. `simple_cv` is a simple sample's CV with the plan's number of draws. |
| `plan.cv_at_noise(noise)` | The CV that the plan's bands, draws and response rate would give at that noise. It's rounded up as `cv` is, and may exceed the target. It fails with `InvalidInput` unless the noise is from 0 to 100. |
| `plan.draw(seed)` | A Sample, whose `picks` each have a `unit`, a `band` and a `weight`. Those weights suppose that everyone answers. |
| `sample.reweight(answered)` | The picks that answered, weighted to stand for their bands. It fails with `InvalidResponse` if a unit wasn't drawn or a band has no answer. |
| `noise_of(pairs)` | The noise in pairs of a size and a measurement. It's the standard deviation of measurement / size over its mean, leaving out pairs of size 0. It's exactly 0 if the measurements are in proportion to the sizes as they print, as 1.1 and 3.3 are to 10 and 30. It fails with the first `InvalidPilot` that applies: `bad_pair`, with the index of the first that has a negative size or a measurement that's negative or not finite, then `too_few_pairs` if fewer than two are left, `all_measurements_zero`, and `too_noisy` if it's over 100. |

## What the prediction means
A band of N units, whose sizes have variance S² and whose squared sizes have mean M, adds N² (S² + noise² M) (1 / (n r) − 1 / N) to the total's variance, for n draws at response rate r. S² is 0 for a lone unit, and the CV is relative to the total of the sizes. So it's the precision for the sizes and the noise that you supplied, if just the expected share of each band answers.

The number of answers also varies by chance, and the prediction leaves that out. So with nonresponse, the real CV is usually above the target. It can exceed the prediction by up to 41% of itself at 99% response, 28% at 90%, 25% at 80%, 19% at 50% and 17% at 20%. The gap is widest when most of the error comes from a few giants that are taken whole, and a higher `min_draws` doesn't help there. To keep the real CV within a target, ask for a `cv` that's tighter by that factor, such as 0.02 / 1.28.

A million different sizes take about 0.2 s to plan with 6 bands, and 5 s with 128. A target that's nearly unreachable takes about 0.3 s and 8 MB more for each band that's allowed. A refusal takes about three times as long as that, to find its advice: 5 s with 6 bands, and two minutes and 1 GB with 128. Noise and `max_weight` make little difference to these times.

## What's proved
These are claims on `strata.plan`, `plan.cv_at_noise`, `plan.draw`, `sample.reweight` and `strata.noise_of`, and on one step of the search. They're for every input, at any noise and with any `max_weight`. "The formula" is the one under "What the prediction means", so it leaves out chance in how many answer.

**A plan**
- Every unit is in exactly one band, and each band's sizes are all below the next one's, so equal sizes share a band.
- No band is asked for more units than it holds, or for none. A plan keeps to `max_bands`, and each band gets at least `min_draws` or is taken whole.
- No band holds more than `max_weight` units for each of its draws.
- `plan.cv` is at most the target. It's the CV that the formula gives, rounded up to a float.
- If a simple random sample could meet the target, there's a plan, and it takes no more draws. So no target is refused at full response.
- `simple_draws` is the fewest draws with which a simple sample meets the target, and is none just when there's no such number. `draws_saved` is that less the plan's draws. `simple_cv`, if it's finite, is rounded up from the formula.

**When there's no plan**
- `plan` fails with `InvalidInput` just when a size is negative, no size is above 0, or a field of the goal is out of its range. That includes any `max_bands` over 128, any `noise` that isn't from 0 to 100, and any `max_weight` under 1.
- A refusal's `sufficient_response_rate` is valid input, and the same call at that rate gives a plan. That it's the least such rate is only tested.
- A refusal's `is_noise_too_high` is true just when noise alone would miss the target, even if every unit were asked. The variance that it leaves is noise² (1 / r − 1) times the sum of the squared sizes.

**Noise**
- `cv_at_noise` fails just when the noise isn't from 0 to 100. Its answer, if it's finite, is rounded up from the formula, for the plan's own bands, draws and response rate. That it's always finite, and is the very same float as `plan.cv` at the goal's noise, is only tested.
- Of two such answers from one plan, the one for the higher noise is never the lower.
- A noise that `noise_of` returns is from 0 to 100, so it's valid input. It fails for a bad pair, too few pairs or all zeros just when that's the first to apply, and names the first bad pair.
- Pairs with none of those faults have a noise of exactly 0 if their measurements, as they print, are in proportion to their sizes. The value of any other noise is only tested, and so is whether it's over 100.

**A sample**
- It has exactly the draws that each band asks for, from that band's own units. No unit is in it twice, and every certain unit is in it.
- A pick's weight is its band's units divided by that band's picks. So in each band the weights come to its units, but for a float's rounding.
- No pick from `plan.draw` stands for more than `max_weight` units. That rounding to a float doesn't then lift its `weight`, or `band.weight()`, over the limit is only tested.
- `reweight` returns just the picks that answered, each once. Each one's weight is its band's units divided by that band's answers, so it may be above `max_weight`.
- `reweight` fails just when a unit wasn't drawn or a band has no answer, and it names such a unit or band.

**An exact total.** At full response, it only saves draws where a crowd of equal sizes has a band of its own. Given what each crowd would save, no cuts beside the crowds that keep to `max_bands` save more than those that the search finds for it. Finding the crowds and their savings, and that a plan never takes more draws than those cuts do, are only tested.

**Panics.** No index, sum or contract in the package's own code can fail, whatever the search's floats come to. That leaves three calls of `panic`, which are described below.

**Where the proofs stop**
- They don't show that a plan saves any draws over a simple sample, that a refused target is really out of reach, or that the picks are random. Those are only tested.
- They read `cv`, `response_rate`, `noise` and past measurements as the decimals that Stet's library says they print as. That 0.1 is then a tenth, that 1.0 is full response, and that those decimals are in the same order as their floats, is only tested.
- A simple sample has the same fewest draws and `max_weight` as a band. That a plan or a simple sample keeps to `silence_risk` is only tested.
- They don't cover time, memory or the stack, or show that a call ends.

A project that imports the package proves some of these claims again, the first time that it runs `stet prove`. slow/importer.sh tries that, so run it after you change a proof.

## What's checked on every call
- A plan meets its target. The search uses floats, and its answer is then checked in exact fractions. It's proved that no plan skips the check, and that the check is the formula above.
- A response rate under 1 is only advised once it's been tried, in that same exact check, on the bands that a call at that rate would fall back on.
- A number that's read as a decimal is finite, and a response rate's decimal is above 0. These are two of the calls of `panic`. A goal, a noise or a measurement that breaks either is refused before them.
- The third is that a ratio which `noise_of` has scaled to 62 bits fits in an Int.

## What's only tested
- A target is only called unreachable if no cuts that the goal allows can meet it, to within a float's rounding. That and `best_cv` are compared with a model that shares no code with the package, on up to 900 units, with sizes up to 2⁵⁸ and every field of the goal but `max_weight` varied.
- The advised response rate is the least, in that a millionth less is refused. It's compared with that same model.
- A refusal's `best_cv` gives a plan, as do both numbers that its text prints. The text only suggests a higher `max_bands` if that's allowed, and noise alone doesn't put the target out of reach.
- A `max_weight` doesn't change whether a target is refused, or the advice.
- A plan keeps to `silence_risk`, but for an allowance for rounding of a billionth of a draw. If the whole population is too small for that, it's taken whole, and `chance_of_no_total` shows the higher risk.
- `chance_of_no_total` is the chance that `reweight` finds a silent band, but for a float's rounding. It's compared with every way that a sample of up to 10 picks can answer, with exact fractions, and with simulated surveys.
- A plan has the fewest draws of any, on up to 16 units, where a plain model can try every plan. On larger populations the search is bounded, so it may take more, though seldom over a few percent. A nearly exact target needn't find a crowd whose sizes are close but not equal, so 100 units at each size from 0 to 99, one of 900,000 and the 300 sizes 10⁹, 2 × 10⁹, … take 9,811 draws at a `cv` of 1e-10, where 462 would do. Two plans, of 80 and 200 units, are held to the draws that they take now. With a `max_weight`, plans of 5,000 and 20,000 units are held to set numbers of draws too.
- A `cv` of 0 takes the fewest draws that any allowed cuts could, however many different sizes there are, and no looser `cv` takes more. That's compared with a model that tries every cut, on up to 330 different sizes.
- Every sample that a plan allows is equally likely, so the bands are drawn independently. Simulated surveys are unbiased, and at full response they're as precise as predicted, with or without noise. Answers that vary by chance add no more than the figures above.
- Dividing a margin by 6.4 gives at least 95% confidence. That's worked out from every way that a survey of up to 8 units could go, without noise.
- Units on record as 0 that are given their true mean as a size, with the higher of their own noise and everyone's, leave the real CV within the target at full response.
- `noise_of` agrees with a plain calculation, whatever the measurements' unit.
- The order of the picks, which `InvalidInput` is reported, and a Band's `smallest()`, `largest()` and `is_certain()`.
