# Notes

## Rules that must always hold
1. Each of my units is in exactly one band, and units of equal size are in the same one.
2. No band is asked for more units than it holds, or for none.
3. No band has a weight above my `max_weight`.
4. A plan that I'm given meets my target on the sizes that I supplied, at the noise that I gave, if the expected share of each band answers.
5. A plan never takes more draws than a simple random sample would, or than an exact total would. An exact total takes the fewest draws that any allowed cuts could.
6. The same plan never gives a lower CV at a higher noise.
7. The chance of no total that my plan reports is the chance that my survey ends with a silent band, if each pick answers independently at my response rate.
8. I'm only told that my target is unreachable if nonresponse really makes it so, though a refusal may be wrong in a float's last digit.
9. The response rate that a refusal advises gives me a plan, and one that's lower by a millionth of itself doesn't.
10. Nothing that a refusal suggests, and no noise that's worked out for me, is then rejected as invalid input.
11. The sample has just the draws that the plan says, with no unit twice and every certain unit in it. Each band is drawn at random, and independently of the others, as the predicted CV supposes.
12. The weights don't tilt my total: in each band they add up to the units that it holds.

## Other rules
- A `cv`, a response rate or a noise counts as the decimal that it prints as, however small, and a plan that hits the target exactly meets it.
- Scaling all the sizes, as from hectares to square metres, may choose other, equally good cuts, so a seed that was kept may then give another sample.
- The sizes are checked first, and then the goal's fields, in the order of README.md's table. The first fault is the one that's reported.
- Giants are only taken whole where that saves draws. A plan may have several such bands, or none, and a crowd of equal giants is sampled, unless its noise or `max_weight` calls for them all.
- With a noise above 0, an exact total takes a full response from every unit whose size is above 0.
- A refusal's text names the noise only if it's above 0. It suggests a higher `max_bands` just when the closest plan uses them all, they're under 128, and noise alone doesn't exceed what the target allows. It then adds that this may raise the chance of getting no total.
- A refusal's text rounds its advice up, to four digits. The advised rate uses the allowance for rounding in `silence_risk`, so a least rate of 0.9 may be 0.8999999999 in `sufficient_response_rate`, and prints as 0.9.
- Picks come in order of band and then of unit, and the same plan and seed give the same picks.
- A unit that's listed twice among the answers counts once.
- Past figures that are in proportion to their sizes as floats, such as 1 / 3 and 2 / 3, have a noise of exactly 0 if those sizes are under 2⁵³.
