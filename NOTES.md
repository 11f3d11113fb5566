# Notes

## Open questions about the spec
- Should a nearly exact target also find a crowd whose sizes are close but not equal? It never takes more draws than an exact total, but with over 256 different sizes it can take far more than it needs. 100 units at each size from 0 to 99, one of 900,000 and the 300 sizes 10⁹, 2 × 10⁹, … take 9,811 draws at a `cv` of 1e-10, where 462 would do. A further search could find those, but would slow down such plans.
- May scaling the sizes change which of two equally good sets of cuts wins? It can today, against the rule below: see bug 3 in REVIEWS.md. A fix would change some plans without saving a draw, which the ticket rules out.

## Rules that must always hold
These hold at any noise and any `max_weight`.

1. Each of my units is in exactly one band, and units of equal size are in the same one.
2. No band is asked for more units than it holds, or for none.
3. A plan that I'm given meets my target on the sizes that I supplied, at the noise that I gave, if the expected share of each band answers.
4. I'm only told that my target is unreachable if nonresponse really makes it so, though a refusal may be wrong in a float's last digit.
5. The sample has just the draws that the plan says, with no unit twice and every certain unit in it.
6. The weights don't tilt my total: in each band they add up to the units that it holds.
7. A plan never takes more draws than a simple random sample would.
8. Each band is drawn at random, and independently of the others, as the predicted CV supposes.
9. Nothing that a refusal suggests is then rejected as invalid input.
10. The response rate that a refusal advises gives me a plan, and one that's lower by a millionth of itself doesn't.
11. The same plan never gives a lower CV at a higher noise.
12. A noise that's worked out for me is never rejected as invalid input.
13. No band of my plan has a weight above my `max_weight`.
14. The chance of no total that my plan reports is the chance that my survey ends with a silent band, if each pick answers independently at my response rate.
15. An exact total takes the fewest draws that any allowed cuts could, and no looser target takes more.

## Other rules
- The precision target is the coefficient of variation (CV) of the estimated total, which is its standard error divided by the total of the sizes.
- A noise counts as the decimal that it prints as, however small, and a plan that hits the target exactly meets it.
- A goal's noise and then its `max_weight` are checked after all the other input.
- `max_weight` limits a band's units over its draws, whatever the response rate, and in a band of zeros too. The weights that `reweight` gives may be higher, since they have to keep rule 6.
- A `max_weight` never puts a target out of reach, and doesn't change a refusal's advice or text.
- The target supposes that just the expected share of each band answers, from a random part of its sample, and that those are weighted up to stand for the whole band. The same rate applies to units that are included for certain. It doesn't cover chance in how many answer.
- "Unreachable" means within the goal's `max_bands`.
- A band has to be large enough that it will very likely get an answer, and "unreachable" counts only such bands. So a giant that might not answer can't have a band to itself, since nobody could stand in for it.
- Sizes are whole numbers, so that the target can be checked exactly. Scaling them all, as from hectares to square metres, changes nothing else.
- A size may be 0, but not negative. A list that's empty or all zeros is refused.
- A `cv` of 0 is allowed, and asks for the exact total. With a noise above 0, that takes a full response from every unit whose size is above 0.
- A population that's too small for `silence_risk` becomes one band, which is taken whole.
- Giants are only taken whole where that saves draws. A plan may have several such bands, or none, and a crowd of equal giants is sampled, unless its noise or `max_weight` calls for them all.
- The simple random sample that a plan is compared with has the same response rate, noise, fewest draws and `max_weight`.
- A refusal's text suggests a higher `max_bands` just when the closest plan uses them all, they're under 128, and noise alone doesn't exceed what the target allows. It adds that this may raise the chance of getting no total.
- A refusal's text only names the noise if it's above 0.
- A refusal's text rounds its advice up, to four digits, so that typing in either number gives a plan.
- The advised rate uses the allowance for rounding in `silence_risk`, so a least rate of 0.9 may be 0.8999999999 in `sufficient_response_rate`. It prints as 0.9.
- Picks come in order of band and then of unit, and the same plan and seed give the same picks.
- A unit that's listed twice among the answers counts once.
- Past figures have a noise of exactly 0 if they're in proportion to their sizes as they print. So do those that are in proportion as floats, such as 1 / 3 and 2 / 3, if their sizes are under 2⁵³.
