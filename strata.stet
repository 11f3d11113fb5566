// Chooses size bands and sample counts for a skewed population.

pub module

import ./design/goal

pub type Goal = goal.Goal
pub type InvalidInput = goal.InvalidInput
