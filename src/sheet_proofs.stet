// What's proved about every score sheet, however it came to be.
import ./plays { Play, first_try, is_canceled, leads_to_rebound }
import ./scoring
import ./sheet { Sheet }

// Whatever was challenged or taken back, no quizzer ever has more than four right answers or three
// wrong ones, and nobody is retired both ways.
pub proof fn nobody_plays_on(sheet: Sheet, seat: Int) {
  claim is_within_limits(sheet.plays, seat)

  stays_within_limits(sheet, seat, sheet.plays.size)
}

spec fn is_within_limits(plays: [Play], seat: Int) -> Bool {
  (right, wrong) = (scoring.count(plays, seat, :right), scoring.count(plays, seat, :wrong))
  right <= 4 and wrong <= 3 and (right < 4 or wrong < 3)
}

proof fn stays_within_limits(sheet: Sheet, seat: Int, end: Int) {
  require 0 <= end <= sheet.plays.size

  // Partway through a question that was later thrown out, its misses haven't been canceled yet.
  require not (leads_to_rebound(sheet.plays[..end]) and is_canceled(sheet.plays, end - 1))
  decreases end
  claim is_within_limits(sheet.plays[..end], seat)

  if end > 0 {
    if not is_canceled(sheet.plays, end - 1) { stays_within_limits(sheet, seat, end - 1) }
    stays_within_limits(sheet, seat, first_try(sheet.plays[..end - 1]))
  }
}
