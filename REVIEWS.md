# Reviews

## 2027-01-09, at 8c73575
Goal fields that aren't named have their defaults.

### Bugs, worst first
**1. An exact total can ask every unit, where a twentieth of them would do.**
- Input: 6,000 units of size 0 and the squares 1, 4, 9, … 90,000, at `Goal { cv: 0.0 }`.
- Right answer: 302 draws, which are 2 of the zeros and all 300 squares. SPEC.md asks for few draws, and NOTES.md allows a `cv` of 0. The package itself returns that plan, with a `plan.cv` of 0, when it's asked for 1e-8.
- It returned one band and 6,300 draws, with no warning. It does the same at a `cv` of 1e-9, or with 128 bands.
- With `noise: 0.2, max_weight: 10`, which is TICKET.md's case 4 on a longer list, it takes all 6,300 where 900 would do. With only the first 256 squares, both answers are right.
- It's common at such targets. Of 600 lognormal populations with a crowd or two of equal sizes, 255 took over 20% too many draws at a `cv` of 0, 79 at 1e-9, 33 at 1e-8, and none from 1e-7 to 0.001. An earlier closing note mentions this miss, but README.md only said that the search "may miss the very fewest".

**2. Decimal figures that are exactly in proportion don't have a noise of 0.**
- Input: `noise_of([(10, 1.1), (20, 2.2), (30, 3.3)])`.
- Right answer: 0, by the last rule in NOTES.md. That rule may mean only floats that are in proportion, but it doesn't say so, and the package reads `cv`, `response_rate` and `noise` as the decimals that they print as.
- It returned 7.283949569634712e-17, which only matters for an exact total. With that noise, 100 units of size 10 and two of 5000 take 102 draws at a `cv` of 0, and are refused at 90% response. With a noise of 0 they take 4 in both cases.

**3. Scaling the sizes can move the cuts.** This one is slight.
- Input: the sizes 1 to 100 at `Goal { cv: 0.024 }`, and then the same sizes times 10,000.
- Right answer: the same bands, since NOTES.md says that scaling "changes nothing else".
- The bands held 18, 15, 16, 18, 15 and 18 units, and then 15, 15, 16, 18, 18 and 18. Both plans take 15 draws for the same CV, but a seed that was kept no longer repeats its sample.

### Gaps for the owner to decide
1. **Should `max_weight` allow for the expected nonresponse?** 200 units of size 10, at a `cv` of 0.05, 50% response and a `max_weight` of 20, get 10 draws. When just the expected five answer, `reweight` gives each a weight of 40. Those are the weights that go into the total, which is what the ticket wanted to protect. README.md says so, and the ticket's case 3 implies it.
2. **Should a population that's too small for `silence_risk` get a plan with no warning?** Sizes 10, 11 and 12, at a `cv` of 0.2 and 20% response, get one. The chance that nobody answers is 51%, against a `silence_risk` of 1%.
3. **Should a refusal say when `silence_risk` is the cause?** The sizes in README.md's first example, at a `cv` of 0.05 and 70% response, are told that "even asking every unit gives 0.2085". With a `silence_risk` of 0.03, six draws give 0.027. The text never names that field.
4. **Should the target cover chance in how many answer?** 100 units of size 1, one of 900 and one of 1100, at a `cv` of 0.05 and 90% response, have a predicted CV of 0.032. If each answers by chance, it works out at 0.041, as README.md warns. NOTES.md treats this as settled.
5. **Is a high `min_draws` allowed to be slower?** The sizes 1,000,000,000 / k, for k up to a million, take 1.4 s at `cv: 0.1, min_draws: 50, max_weight: 5000`, and 0.08 s without the limit. The slowest million with 6 bands took 2.5 s, at a `min_draws` of 30. The ticket asks for about a second, and README.md gives 0.2 s.

### What else I tried
All of it went through a project that imports the package. None of it found a panic, a missed target, a weight over the limit or a false refusal.
- 3,000 populations of up to 20,000 units, in 11 shapes, each with a goal and six tighter ones. I checked each plan's bands, limits and variance in exact fractions, and followed the advice wherever the first goal was refused.
- 3,000 more of up to 400 units, against my own search of every census. Refusals, `best_cv` and the least rate all agreed. Shuffling the sizes changed nothing, and a `max_weight` changed no refusal.
- 6,804 plans of up to 1,000 units, at CVs from 0.001 to 0.2, against an exact search for the fewest draws. 68 took more, by 7% at worst, mostly with a high `min_draws`.
- 3,750 goals on a million sizes with a `max_weight`, and 3,855 on up to 20,000 sizes with 40 to 128 bands. The slowest took 9 s.
- The largest sizes and limits, the smallest rates and noises, -0.0, and repeated, missing and unknown answers. Over 300,000 seeds, including negative and huge ones, a plan's units were each picked as often as their weights imply.
