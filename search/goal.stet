// What a plan makes as small as it can: the weighted average of the paths' costs, or the largest.
pub type Goal = average | worst_case
