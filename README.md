# strata
This package plans a survey of a skewed population, such as firms, files or farms, where a few giants would make a simple random sample's total unstable. You give it each unit's size, the response rate that you expect and a precision target. It cuts the units into bands by size, decides which giants to include for certain, and finds how few of the rest to draw. Then it draws the sample and weights it.

The target is a coefficient of variation, or CV, which is the estimated total's standard error as a share of the total.

## Plan a survey
Make a project with `stet new survey tool empty`. Inside it, run `stet add PATH_TO_THIS_FOLDER survey/strata`, save this as src/main.stet, and run `stet run src/main.stet`.

```stet
import survey/strata

fn main() {
  // A unit is an index into this list. Sizes are whole numbers, so scale any fractions up.
  hectares = [4, 900, 2, 7, 3, 3, 12, 5, 1, 950, 9, 4, 15, 6, 2, 11, 1020, 8, 5, 7]
  plan = strata.plan(hectares, strata.Goal { cv: 0.02, response_rate: 0.95 })
  for band in plan.bands {
    Console.print("{band.smallest()} to {band.largest()}: draw {band.draws} of {band.units.size}")
  }

  Console.print("CV {plan.cv.to_fixed(3)}, or {plan.saving.simple_cv.to_fixed(3)} without bands")
  Console.print("chance of no total {plan.chance_of_no_total.to_fixed(4)}")

  // Use a fresh seed for a real survey, and keep it, so that the draw can be repeated.
  sample = plan.draw(2027)

  // Ask each pick's unit. Here one doesn't answer, so the others are weighted up.
  answered = sample.picks.map(pick => pick.unit).filter(unit => unit != 9)
  total = sample.reweight(answered).map(pick => pick.weight * F64(hectares[pick.unit])).sum()
  Console.print("about {total.to_fixed(0)} hectares")
}
```
```text
1 to 15: draw 2 of 17
900 to 1020: draw 3 of 3
CV 0.017, or 0.940 without bands
chance of no total 0.0026
about 3016 hectares
```
demo/main.stet is a longer example. Before you plan a real survey, read the [advice](#advice) and the [limits](#limits).

## What's proved
The compiler proves these for every input. "The formula" is under [How the CV is predicted](#how-the-cv-is-predicted).

- **Bands.** Every unit is in exactly one band, and each band's sizes are all below the next one's, so equal sizes share a band. No band is asked for more units than it holds, or for none. A plan keeps to `max_bands`, `min_draws` and `max_weight`.
- **The target.** `plan.cv` is the formula's CV, rounded up to a float, and is at most the target. The search uses floats, so its answer is checked on every call, in exact fractions. It's proved that this check is the formula, and that no plan skips it.
- **The saving.** If a simple random sample could meet the target, there's a plan that takes no more draws, so no target is refused at full response. Each figure in `plan.saving` is what [Calls and results](#calls-and-results) says, so long as it's finite.
- **Refusals.** Input is called invalid just when it breaks a rule under [The sizes and the goal](#the-sizes-and-the-goal). A refusal's `is_noise_too_high` is true just when noise alone would miss the target, even if every unit were asked. The response rate that it advises is valid and gives a plan, because a rate under 1 is checked on every call before it's advised.
- **Samples.** A sample has just the draws that each band asks for, from that band's own units, with no unit twice and every certain unit in it. `reweight` returns just the picks that answered. It fails just when a unit wasn't drawn or a band has no answer, and names such a unit or band. Before and after it, a band's picks share its units equally as their weights, but for a float's rounding.
- **Noise.** `cv_at_noise` fails just when the noise is out of range. A finite answer is rounded up from the formula, and is never lower at a higher noise. `noise_of` only returns a valid noise, which is exactly 0 for figures that are in proportion as they print. It reports a bad pair, too few pairs or all zeros just when that's the first fault.
- **An exact total.** At full response, draws are only saved where a crowd of equal sizes has a band of its own. Given what each crowd would save, no cuts beside the crowds that keep to `max_bands` save more than the search's do.
- **Panics.** No index, sum or contract in the package's own code can fail. That leaves three calls of `panic`, which check that a decimal is finite, that a response rate is above 0, and that a 62-bit ratio fits in an Int. Input that would break the first two is refused before them.

The proofs don't cover time, memory or the stack, or show that a call ends.

## What's only tested
- **Draws are few.** On up to 16 units, a plan has the fewest of any, by a plain model that tries every plan. Some larger plans are held to set numbers of draws.
- **An exact total takes the fewest draws of any cuts,** and no looser target takes more. A model that tries every cut checks that, on up to 330 different sizes.
- **A refused target is really out of reach,** to within a float's rounding, and the advised rate is the least, to within a millionth. A model checks those and `best_cv`, on up to 900 units. Accepting `best_cv`, or either number that a refusal's text prints, gives a plan.
- **Picks are random.** Every sample that a plan allows is equally likely. Simulated surveys are unbiased, and at full response they're as precise as predicted.
- **A plan and its simple sample keep to `silence_risk`,** but for a billionth of a draw that's allowed for rounding. `chance_of_no_total` is compared with exact fractions, with simulated surveys, and with every way that up to 10 picks can answer.
- **A noise from `noise_of` has the right value,** by a plain calculation, whatever the measurements' unit. It's only rejected as too noisy if it's over 100.
- **Floats behave as the proofs suppose.** The proofs read a float as the decimal that Stet's library says it prints as. Tests show that 0.1 is then a tenth, that 1.0 is full response, and that those decimals keep their floats' order. They also show that rounding lifts no weight over `max_weight`, and that `cv_at_noise` is finite and gives `plan.cv` at the goal's own noise.
- **The rest** is only tested too. That includes a refusal's text, which `InvalidInput` is reported, the order of the picks, a Band's methods and the advice below. The rule for 95% confidence is tested on up to 8 units, without noise, and the advice for units of size 0 at full response.

## The sizes and the goal
Sizes are whole numbers. A size may be 0 but not negative, and at least one has to be above 0.

| Field | Default | Meaning |
|-|-|-|
| `cv` | | The most that the CV may be. It has to be finite and at least 0, and 0 asks for the exact total. |
| `response_rate` | 1.0 | The share of the units drawn that you expect to answer, including the certain ones. It has to be above 0 and at most 1. |
| `max_bands` | 6 | The most bands, including those that are taken whole. It has to be from 1 to 128. |
| `min_draws` | 2 | The fewest draws in a band that isn't taken whole. It has to be at least 1. |
| `silence_risk` | 0.01 | The greatest chance that a band may have of getting no answer. It has to be above 0 and below 1. It sets the fewest units and draws in a band, which is 3 at 80% response and 7 at 50%. |
| `noise` | 0.0 | How far a measurement strays from being proportional to size, where 0.3 is 30%. It has to be from 0 to 100. |
| `max_weight` | `Int.max_value()` | The most units that one pick may stand for, if every pick answers. It's a whole number, and has to be at least 1. |

## Calls and results
| Call | Result |
|-|-|
| `plan(sizes, goal)` | A Plan, with `bands`, the predicted `cv`, `chance_of_no_total`, `total_draws()` and `saving`. It fails with `InvalidInput` or `Unreachable`. |
| `plan.bands[i]` | A Band, with `units`, `sizes`, `draws`, `smallest()`, `largest()`, `weight()` and `is_certain()`. |
| `plan.saving` | A comparison with a simple random sample that has the same response rate, noise, fewest draws and `max_weight`. `simple_draws` is the fewest with which it meets the target, and `draws_saved` is that less the plan's. Both are none if it can't. `simple_cv` is its CV with the plan's number of draws. |
| `plan.cv_at_noise(noise)` | The CV that the plan's bands, draws and response rate would give at that noise, which may exceed the target. It fails with `InvalidInput` unless the noise is from 0 to 100. |
| `plan.draw(seed)` | A Sample, whose `picks` each have a `unit`, a `band` and a `weight`. Those weights suppose that everyone answers. |
| `sample.reweight(answered)` | The picks that answered, weighted to stand for their bands, or else an `InvalidResponse`. |
| `noise_of(pairs)` | The noise in pairs of a size and a measurement. It's the standard deviation of measurement / size over its mean, leaving out pairs of size 0. It fails with the first `InvalidPilot` that applies: `bad_pair`, with the index of the first that has a negative size or a measurement that's negative or not finite, then `too_few_pairs` if fewer than two are left, `all_measurements_zero`, and `too_noisy` if it's over 100. |

## How the CV is predicted
A band of N units, whose sizes have variance S² and whose squared sizes have mean M, adds N² (S² + noise² M) (1 / (n r) − 1 / N) to the total's variance, for n draws at response rate r. S² is 0 for a lone unit, and the CV is relative to the total of the sizes.

This supposes that just the expected share of each band answers, from a random part of its sample. It also supposes that each measurement is proportional to its unit's size on average, and strays from that independently, with a standard deviation of `noise` times that average.

## Advice
### If your target is refused
`Unreachable` means that no cuts which your goal allows could meet the target, even if every unit were asked. You can accept its `best_cv`, or raise the response rate to its `sufficient_response_rate`.

If its `is_noise_too_high` is true, no bands could help. Otherwise a higher `max_bands` or a higher `silence_risk` may lift the refusal, though both can raise the chance of no total. `silence_risk` keeps bands from being small, so a giant that might not answer can't have one to itself. The hectares above are refused at a `cv` of 0.05 and 70% response, but with a `silence_risk` of 0.03 they take 6 draws.

### If what you measure only roughly follows size
Give the goal a `noise`, which you can work out from a pilot or a past survey. The later advice calls this example's 5,000 sizes "the firms".

```stet
import survey/strata

fn main() {
  // Each pair is a firm's size and what it reported last year, in any unit.
  past = [(120, 3.1), (45, 0.8), (900, 30.5), (300, 5.2), (2000, 61.0), (75, 2.6), (0, 0.0)]
  noise = strata.noise_of(past)
  Console.print("noise {noise.to_fixed(2)}")

  sizes = List.filled_by(5000, k => 1_000_000 / (k + 1))
  plan = strata.plan(sizes, strata.Goal { cv: 0.02, noise })
  Console.print("{plan.total_draws()} draws give a CV of {plan.cv.to_fixed(3)}")

  // A small pilot can be well out, so see what the plan would give if the noise were higher.
  Console.print("or {plan.cv_at_noise(0.5).to_fixed(3)} at a noise of 0.5")
}
```
```text
noise 0.29
146 draws give a CV of 0.020
or 0.029 at a noise of 0.5
```

### If a unit on record as 0 may measure more
A unit of size 0 is supposed to measure 0, and `noise_of` can't show that it doesn't. Give such units about what you expect them to measure on average, on the scale of the sizes, both in the plan and in your past pairs.

Say that beside the firms you have 1,000 such units, and expect every tenth to measure as much as a firm of size 5,000. With a size of 500 each, a `cv` of 0.02 takes 689 draws and really gives 0.019. A token size of 1 doesn't help, since it takes 2,905 draws and really gives 0.11.

These units often stray far more than the rest, and one noise covers every unit, so the real CV can still be over your target. To be safe, work out the noise from their pairs alone too, and use the higher.

### If one answer could swamp your total
A pick among the smallest units may stand for hundreds. If it has grown since its size was recorded, its answer is multiplied by all of that weight. Set a `max_weight` to keep that down.

```stet
import survey/strata

fn main() {
  sizes = List.filled_by(5000, k => 1_000_000 / (k + 1))
  for max_weight in [1000, 100, 50, 25] {
    plan = strata.plan(sizes, strata.Goal { cv: 0.02, noise: 0.3, max_weight })
    heaviest = plan.bands.map(band => band.weight()).max() else never
    Console.print("{plan.total_draws()} draws, with weights up to {heaviest.to_fixed(0)}")
  }
}
```
```text
149 draws, with weights up to 156
153 draws, with weights up to 100
178 draws, with weights up to 50
254 draws, with weights up to 25
```
A band then gets at least its units / `max_weight` draws, rounded up, even if its sizes are all 0, so a `max_weight` of 1 asks everyone. The cuts move to keep that cost down, and `plan.cv` may end up well under your target. To see the cost, plan with it and without, since `plan.saving` doesn't show it. It never puts a target out of reach, or changes a refusal's advice or text.

The weights from `reweight` may be higher. If 4 of a band's 5 picks answer, a weight of 20 becomes 25, so leave room for that.

### If a survey may end with no total
If any band gets no answer, nobody can stand in for it, and the survey has no total. So look at `plan.chance_of_no_total` before you draw. It supposes that each pick answers independently, and the search doesn't try to keep it down. The firms, at a `cv` of 0.019, 90% response and a `max_bands` of 40, take just 88 draws, but 31% of those surveys have no total. There are three ways to lower the chance:
- Allow fewer bands. With 20 it's 3%, for 270 draws.
- Raise `min_draws`. With 3 it's 10%, for 106 draws. That can't help a band that's already taken whole.
- Lower `silence_risk`. The chance is at most `max_bands` times that, unless the whole population is too small for it. Such a population becomes one band, which is taken whole.

### If you have a margin of error
**To be safe at 95% confidence, divide your margin by 6.4.** So for ±4%, ask for a `cv` of 0.04 / 6.4. That holds for any shape of error and at any response rate, among the surveys that have a total, so long as your sizes, noise and response rate are right. It may take many more draws than the usual rule, or be refused, and accepting a looser CV widens the margin to match. The 6.4 is Chebyshev's √20, times √2 for chance in how many answer, rounded up.

The usual rule, 0.04 / 1.96, supposes a bell curve, and fails when a few answers decide the total. Take 100 units of size 1, one of 950 and one of 1050, at 90% response. In 18% of surveys just one giant answers and the total is 4.8% out, even at a `cv` of 0.04 / 1.96 / 1.28.

## Limits
- **With nonresponse, the real CV is usually above the prediction,** since the number of answers varies by chance. It can be higher by up to 41% of itself at 99% response, 28% at 90%, 25% at 80%, 19% at 50% and 17% at 20%. The gap is widest when most of the error comes from a few giants that are taken whole, where a higher `min_draws` doesn't help. To allow for it, ask for a tighter `cv`, such as 0.02 / 1.28 at 90%.
- **With noise, the CV is an average** over how the measurements may fall. For the ones that you really meet, the plan may be more precise or less.
- **A plan doesn't use spare bands to get further under its target.** At 90% response and a `max_weight` of 1, the firms get one band and a CV of 0.047 for a target of 0.05. Asked for 0.0194, the same 5,000 draws meet that in six bands.
- **A plan may take more draws than the fewest,** since the search is bounded, though seldom by over a few percent.
- **A nearly exact target may miss a crowd whose sizes are close but not equal.** 100 units at each size from 0 to 99, one of 900,000 and the 300 sizes 10⁹, 2 × 10⁹, … take 9,811 draws at a `cv` of 1e-10, as they do at 0, where 462 would do.

### Time and memory
Most plans take under a second, even for a million sizes, but the goal can matter more than the number of units. Many bands, a high `min_draws`, a low response rate or a `max_weight` can each make a plan take seconds. These times were measured on optimized builds, and aren't upper bounds.

| Sizes | Goal | Time |
|-|-|-|
| A million, log-normal | `cv: 0.01, response_rate: 0.9` | 0.3 s |
| The same | `cv: 0.0001, max_bands: 128` | 11 s |
| The same | A target that's barely within reach at 90% response | 2.5 s |
| The same | A target that's refused | 8 s, or 2½ minutes and 1 GB with 128 bands |
| A million, 10⁹ / k | `cv: 0.1, min_draws: 50` | 0.1 to 0.4 s, or about 2 s with `max_weight: 5000` |
| A million, 10¹² / (k + 10,000) | `cv: 0.1, response_rate: 0.3` | 2 s, or 4 s with `max_weight: 50_000` |
| 1,000, 10⁶ / k | `cv: 0.005, min_draws: 20` | 0.05 s, or 5 to 8 s with `max_bands: 20` |

On a million different sizes, a target that's refused or barely within reach takes about 8 MB more for each band that's allowed.

## Changing the package
strata.stet has the public names and claims. Start reading at design/planner.stet, which goes from the input to the answer. design/ judges plans in exact fractions, search/ looks for them in floats, and tests/ tries the package as a user would. NOTES.md has the rules to keep.

A project that imports the package proves some of its claims again, the first time that it runs `stet prove`. slow/importer.sh tries that with this page's examples, so run it after you change one of them or a proof.
