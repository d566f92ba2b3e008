// What's proved about every score sheet, however it came to be. It's a part so that it can see what
// the `where` on a Sheet calls.
part of sheet

// Whatever was challenged or taken back, no quizzer ever has more than four right answers or three
// wrong ones, and nobody is retired both ways.
pub proof fn nobody_plays_on(sheet: Sheet, seat: Int) {
  claim is_within_limits(sheet.plays, seat)

  stays_within_limits(sheet, seat, sheet.plays.size)
}

spec fn is_within_limits(plays: [Play], seat: Int) -> Bool {
  (right, wrong) = (scoring.count(plays, seat, :right), scoring.count(plays, seat, :wrong))
  right <= 4 and wrong <= 3 and (right < 4 or wrong < 3)
}

proof fn stays_within_limits(sheet: Sheet, seat: Int, end: Int) {
  require 0 <= end <= sheet.plays.size

  // Partway through a question that was later thrown out, its misses haven't been canceled yet.
  require not (leads_to_rebound(sheet.plays[..end]) and is_canceled(sheet.plays, end - 1))
  decreases end
  claim is_within_limits(sheet.plays[..end], seat)

  if end > 0 {
    if not is_canceled(sheet.plays, end - 1) { stays_within_limits(sheet, seat, end - 1) }
    stays_within_limits(sheet, seat, first_try(sheet.plays[..end - 1]))
  }
}

// The plays that an allowed correction leaves still meet the `where` on a Sheet.
proof fn correction_keeps_sheet_valid(was: Sheet, now: [Play], position: Size, seat: Size) {
  require move_specs.can_correct(was, position, seat)
  require move_specs.moves_answer(was.plays, now, position, seat)
  claim every at in 0..now.size { may_try(was.seats, now[..at], now[at].answer) }
  claim every at in 0..now.size {
    not is_from_retired(now[..at], now[at].answer) or is_canceled(now, at)
  }

  correction_proofs.moves_only_that_mark(was.plays, now, position, seat)
  prove every at in 0..=now.size { first_try(now[..at]) == first_try(was.plays[..at]) }
}
