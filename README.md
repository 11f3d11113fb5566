# strata
Chooses size bands and sample counts for a skewed population. SPEC.md says what it's for.
