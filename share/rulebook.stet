// The numbers that a match is played by. The server scores with them, and the page explains them.

pub const rights_for_honors = 4
pub const wrongs_to_go_out = 3

// This many members of a team get one right before the next earns a bench bonus.
pub const members_before_bonus = 2

pub const points_for_right = 20
pub const points_for_rebound = 10
pub const points_for_bonus = 10

pub const usual_questions = 20
pub const max_questions = 50

// This counts rebounds, tie-breakers and questions that were thrown out, so that a sheet can't grow
// forever.
pub const max_plays = 200

// This counts those who sit out, since nobody who has been seated can be removed.
pub const max_roster = 200

// The most that a team has playing, and the most that it seats in a match.
pub const max_bench = 20
