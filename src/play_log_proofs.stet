// What's proved about the points that the play by play shows. It's a part so that it can see
// `effect_of`.
part of play_log

// The points and the bonus beside a play are just what it added to its team's score, and the points
// are only what the answer itself is worth.
pub proof fn shows_what_was_gained(played: Sheet, position: Size, answer: Answer) {
  require position < played.plays.size and played.plays[position].outcome() == answer

  spec side = played.seats[answer.seat].side
  spec shown = effect_of(played, position, answer)
  claim shown.points + shown.bonus
    == scoring.tally(played.seats, played.plays[..position + 1], side).score()
      - scoring.tally(played.seats, played.plays[..position], side).score()

  spec worth = if leads_to_rebound(played.plays[..position]) { 10 } else { 20 }
  claim shown.points == if answer.ruling is :right { worth } else { 0 }

  scoring_proofs.each_play_scores(
    played.seats,
    played.plays[..position],
    played.plays[position],
    played.plays[..position + 1],
    side,
  )
}
