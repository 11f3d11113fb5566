# Reviews

## 2027-01-09, at 8c73575
Goal fields that aren't named have their defaults.

### Bugs, worst first
**1. An exact total can ask every unit, where a twentieth of them would do.**
- Input: 6,000 units of size 0 and the squares 1, 4, 9, … 90,000, at `Goal { cv: 0.0 }`.
- Right answer: 302 draws, which are 2 of the zeros and all 300 squares. SPEC.md asks for few draws, and NOTES.md allows a `cv` of 0. The package itself returns that plan, with a `plan.cv` of 0, when it's asked for 1e-8.
- It returned one band and 6,300 draws, with no warning. It does the same at a `cv` of 1e-9, or with 128 bands.
- With `noise: 0.2, max_weight: 10`, which is TICKET.md's case 4 on a longer list, it takes all 6,300 where 900 would do. With only the first 256 squares, both answers are right.
- It's common at such targets. Of 600 lognormal populations with a crowd or two of equal sizes, 255 took over 20% too many draws at a `cv` of 0, 79 at 1e-9, 33 at 1e-8, and none from 1e-7 to 0.001. An earlier closing note mentions this miss, but README.md only said that the search "may miss the very fewest".

**2. Decimal figures that are exactly in proportion don't have a noise of 0.**
- Input: `noise_of([(10, 1.1), (20, 2.2), (30, 3.3)])`.
- Right answer: 0, by the last rule in NOTES.md. That rule may mean only floats that are in proportion, but it doesn't say so, and the package reads `cv`, `response_rate` and `noise` as the decimals that they print as.
- It returned 7.283949569634712e-17, which only matters for an exact total. With that noise, 100 units of size 10 and two of 5000 take 102 draws at a `cv` of 0, and are refused at 90% response. With a noise of 0 they take 4 in both cases.

**3. Scaling the sizes can move the cuts.** This one is slight.
- Input: the sizes 1 to 100 at `Goal { cv: 0.024 }`, and then the same sizes times 10,000.
- Right answer: the same bands, since NOTES.md says that scaling "changes nothing else".
- The bands held 18, 15, 16, 18, 15 and 18 units, and then 15, 15, 16, 18, 18 and 18. Both plans take 15 draws for the same CV, but a seed that was kept no longer repeats its sample.

### Gaps for the owner to decide
1. **Should `max_weight` allow for the expected nonresponse?** 200 units of size 10, at a `cv` of 0.05, 50% response and a `max_weight` of 20, get 10 draws. When just the expected five answer, `reweight` gives each a weight of 40. Those are the weights that go into the total, which is what the ticket wanted to protect. README.md says so, and the ticket's case 3 implies it.
2. **Should a population that's too small for `silence_risk` get a plan with no warning?** Sizes 10, 11 and 12, at a `cv` of 0.2 and 20% response, get one. The chance that nobody answers is 51%, against a `silence_risk` of 1%.
3. **Should a refusal say when `silence_risk` is the cause?** The sizes in README.md's first example, at a `cv` of 0.05 and 70% response, are told that "even asking every unit gives 0.2085". With a `silence_risk` of 0.03, six draws give 0.027. The text never names that field.
4. **Should the target cover chance in how many answer?** 100 units of size 1, one of 900 and one of 1100, at a `cv` of 0.05 and 90% response, have a predicted CV of 0.032. If each answers by chance, it works out at 0.041, as README.md warns. NOTES.md treats this as settled.
5. **Is a high `min_draws` allowed to be slower?** The sizes 1,000,000,000 / k, for k up to a million, take 1.4 s at `cv: 0.1, min_draws: 50, max_weight: 5000`, and 0.08 s without the limit. The slowest million with 6 bands took 2.5 s, at a `min_draws` of 30. The ticket asks for about a second, and README.md gives 0.2 s.

### What else I tried
All of it went through a project that imports the package. None of it found a panic, a missed target, a weight over the limit or a false refusal.
- 3,000 populations of up to 20,000 units, in 11 shapes, each with a goal and six tighter ones. I checked each plan's bands, limits and variance in exact fractions, and followed the advice wherever the first goal was refused.
- 3,000 more of up to 400 units, against my own search of every census. Refusals, `best_cv` and the least rate all agreed. Shuffling the sizes changed nothing, and a `max_weight` changed no refusal.
- 6,804 plans of up to 1,000 units, at CVs from 0.001 to 0.2, against an exact search for the fewest draws. 68 took more, by 7% at worst, mostly with a high `min_draws`.
- 3,750 goals on a million sizes with a `max_weight`, and 3,855 on up to 20,000 sizes with 40 to 128 bands. The slowest took 9 s.
- The largest sizes and limits, the smallest rates and noises, -0.0, and repeated, missing and unknown answers. Over 300,000 seeds, including negative and huge ones, a plan's units were each picked as often as their weights imply.

## 2027-01-09, at 8d5df6a
This looks where the review above didn't: at whole surveys that follow README.md's advice, at larger populations, and at other builds. The code hasn't changed, so those three bugs are still open. "The firms" are the 5,000 sizes 1,000,000 / k. In a simulated survey, each pick from `plan.draw` answers by chance, and the total comes from `reweight`.

### Bugs, worst first
**4. README.md's recipe for 95% confidence can give 82%.**
- Input: 100 units of size 1, one of 950 and one of 1050, which measure just their sizes, at `Goal { cv: 0.04 / 1.96 / 1.28, response_rate: 0.9 }`.
- Right answer: a total within 4% in 95% of surveys, or a warning that it won't be. README.md says "For ±4% at 95% confidence, ask for 0.04 / 1.96", and that dividing by 1.28 is safe at 90% response.
- It returned a plan of 4 draws. Of 100,000 surveys, 18% of those with a total were out by over 4%. Whenever just one giant answers, the total is 4.8% out.
- This isn't gap 4 above. The real CV was 0.0203, which is within 0.04 / 1.96, so the plan keeps to its CV, and it's the promise of 95% that fails.

### Gaps for the owner to decide
6. **Should a plan limit, or report, the chance of getting no total at all?** The firms, at a `cv` of 0.019 and 90% response, are refused with "A higher max_bands may help too". With 40 bands they get 88 draws, and `reweight` then failed for a silent band in 31% of surveys. With 20 bands it was 270 draws and 3%. The sizes 1 to 5,000, at a `cv` of 0.0004, 90% response and 128 bands, lost 65%. README.md says that `silence_risk` is for each band, but neither the plan nor the hint shows this cost.
7. **Should a giant that's alone in its band count as a source of error?** 100 units of size 10 and one of 100,000, at a `cv` of 0.01, 99% response and a noise of 0.3, are told that "even asking every unit gives 0.02986". But that giant either answers, with no error, or leaves no total. The 3 draws that are planned for full response gave a CV under 0.002 at 99% response, and no total in 1% of surveys. The refusal follows README.md's formula and has a test, but sits badly with rule 4 in NOTES.md.
8. **What size should a unit get if it's on record as 0, but may measure more?** README.md only says "a size above 0". Take the firms and 1,000 such units, of which every tenth now measures 5,000, and plan for a `cv` of 0.02 with the `noise_of` all their figures. With a size of 1, the plan takes 2,905 draws, just 2 of them from those units, and the real CV was 0.11. That's no better than the 122 draws that a size of 0 gets, where `noise_of` leaves them out with no warning and returns 0. With a size of 500, their mean, 689 draws gave 0.019.
9. **Should a plan use its bands where they cost no draws?** The firms, at a `cv` of 0.05, 90% response and a `max_weight` of 1, get one band and a CV of 0.047. Asked for 0.0194, the package meets that with the same 5,000 draws, in six bands.
10. **Is a low response rate, or a small population, allowed to take seconds?** Gap 5 above doesn't need a high `min_draws`. The sizes 10¹² / (k + 10,000), for k up to a million, take 3.1 s at `cv: 0.1, response_rate: 0.3, max_weight: 50_000`, and 1.5 s without the limit, where README.md gives 0.2 s. The largest 1,000 of the firms, at `cv: 0.005, min_draws: 20`, take 0.03 s with 6 bands and 5.3 s with 20.

### What else I tried
All of it went through projects that import the package, and none of it found a bug.
- 4,292 goals on up to 100,000 units, against the package at 657bf97, before `max_weight`. Plans, picks and refusals' texts were the same, and the total time was within 2%. A limit that a plan already kept to never added a draw.
- The 2,377 refusals among those. Both pieces of advice gave plans, as numbers and as printed, and a slightly lower rate or `cv` didn't. Five more bands never helped where the text didn't suggest them, unless it blamed noise.
- 1,078 plans of up to 100,000 units and 2,500 different sizes, against my own search that weighs every cut. The shapes included rounded, capped, clustered and mostly zero sizes. 928 were at a lower bound for the draws, and my search beat only 3, by 0.3% or less.
- 1,200 populations, each with a goal and about a dozen stricter ones. A stricter goal took fewer draws in 3, by 2 at most.
- Some 10,000 goals with 10 to 128 bands, and some 2,200 on a million sizes, with response rates down to 0.00001. The slowest took 16 s, on a busy machine.
- 200 goals through JavaScript and WebAssembly builds, which gave the same draws, CVs, picks and texts as the native one. slow/importer.sh passes too.
