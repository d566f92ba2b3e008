// The steps of a match, and when each is refused. access.stet says who may take them. The page
// asks the `why_not` functions too, so it offers only what would be accepted.
//
// A step that edits the seats or the plays checks the `where` on a Sheet again, which goes over the
// whole sheet. A proof doesn't remove that check, and each `allow(slow-guard)` says why it's cheap.
part of sheet

fn check(refusal: Refusal?) {
  if refusal is some(reason) { fail calls.invalid(reason.message).with_code(reason.name) }
}

table why_not_playing(phase: Phase) -> Refusal? {
  :scheduled => :not_started
  :playing   => none
  :final     => :is_final
}

// Nearly every step needs a match that's under way, and isn't waiting for a decision.
fn Sheet.why_halted(self) -> Refusal? {
  if why_not_playing(@phase) is some(reason) { return reason }
  if @has_open_challenge() { :challenge_is_open } else { none }
}

// ## Seating

pub fn Sheet.start(edit self, seats: [Seat]) {
  spec was = old self
  claim succeeds == move_specs.can_start(was, seats)
  claim if fails { self == was } else { self == Sheet { ..was, phase: :playing, seats: @seats } }
  claim if succeeds { @seats == seats and @plays.is_empty() }

  if @phase != :scheduled { check(:already_started) }
  for side in 0..@team_ids.size {
    if not seats.any(seat => seat.side == side) { check(:empty_bench) }
  }

  @phase = :playing

  // allow(slow-guard): a sheet has at most 60 seats.
  @seats.extend(seats)
}

// A quizzer has one seat, so a retired one can't come back in another.
pub fn Sheet.seat_late_arrival(edit self, take seat: Seat) {
  claim never panics
  spec was = old self
  claim succeeds == move_specs.can_seat(was, seat.quizzer_id, seat.side)
  claim if fails { self == was } else { @seats == was.seats + [seat] }
  claim self == Sheet { ..was, seats: @seats }

  check(why_not_playing(@phase))
  if @is_seated(seat.quizzer_id) { check(:already_seated) }
  if @seats.count(other => other.side == seat.side) >= max_bench { check(:bench_is_full) }

  // allow(slow-guard): a sheet has at most 60 seats.
  @seats.push(seat)
}

// ## Recording

pub fn Sheet.why_not_ask(self) -> Refusal? {
  if @why_halted() is some(reason) { return reason }
  if @has_asked_all() and not @is_tied() { return :no_questions_left }
  if @plays.size >= max_plays { :sheet_is_full } else { none }
}

pub fn Sheet.why_not_answer(self, seat: Size) -> Refusal? {
  if @why_not_ask() is some(reason) { return reason }
  if seat >= @seats.size { return :not_seated }
  if scoring.status(@plays, seat) != :eligible { return :retired }
  if has_tried(@seats, @plays, @seats[seat].side) { return :already_tried }
  if @has_asked_all() and not @leads(@seats[seat].side) { :not_in_tie } else { none }
}

// Whether another team could take the question, if this answer is a miss and the sheet has room.
fn Sheet.could_pass(self, given: Answer?) -> Bool {
  answer = given else return false
  if not @has_rebounds or @plays.size + 1 >= max_plays { return false }
  for position, seat in @seats {
    if seat.side != @seats[answer.seat].side and @why_not_answer(position) is none { return true }
  }

  false
}

// `answer` is none if nobody responded.
pub fn Sheet.record(edit self, answer: Answer?) {
  claim never panics
  spec was = old self
  claim succeeds == move_specs.can_record(was, answer)
  claim if fails { self == was } else { @plays == was.plays + [move_specs.entry(was, answer)] }
  claim self == Sheet { ..was, plays: @plays }

  check(if answer is some(given) { @why_not_answer(given.seat) } else { @why_not_ask() })

  // allow(slow-guard): a sheet has at most 200 plays.
  @plays.push(Play { answer, can_pass: @could_pass(answer) })
}

// The latest play can be taken back or challenged, until the quizmaster has had a say in it.
pub fn Sheet.why_not_take_back(self) -> Refusal? {
  if @why_halted() is some(reason) { return reason }
  latest = @plays.last() else return :nothing_recorded
  if latest.challenge is none { none } else { :already_decided }
}

// allow(slow-guard): a sheet has at most 200 plays.
pub fn Sheet.take_back(edit self) {
  claim never panics
  spec was = old self
  claim succeeds == move_specs.can_take_back(was)
  claim if fails { self == was } else { @plays == was.plays[..was.plays.size - 1] }
  claim self == Sheet { ..was, plays: @plays }

  check(@why_not_take_back())
  _ = @plays.pop()
}

// ## Corrections

pub fn Sheet.why_no_corrections(self) -> Refusal? {
  if @why_halted() is some(reason) { return reason }
  if @plays.is_empty() { return :nothing_recorded }

  // Tie-breakers come last, so the latest play is one if any is.
  if count_asked(@plays[..@plays.size - 1]) >= @questions { :has_tie_breaker } else { none }
}

fn Sheet.why_not_correct(self, position: Size, seat: Size) -> Refusal? {
  claim never panics
  claim (result is none) == move_specs.can_correct(self, position, seat)

  if @why_no_corrections() is some(reason) { return reason }
  play = @plays.get(position) else return :no_such_entry
  given = play.answer else return :nobody_answered
  if play.challenge is not none { return :was_challenged }
  if is_canceled(@plays, position) { return :was_canceled }
  if seat >= @seats.size { return :not_seated }
  if @seats[seat].side != @seats[given.seat].side { return :other_team }
  if seat == given.seat { return :same_quizzer }

  // The teammate mustn't be left with an answer that counts after retiring.
  var corrected = copy @plays
  corrected[position] = play.corrected_to(seat)
  proof correction_proofs.moves_only_that_mark(@plays, corrected, position, seat)
  too_late = first_answer_when_retired(corrected, seat, from: position) else return none
  if too_late == position { :retired_by_then } else { :retires_too_soon }
}

// The first of a quizzer's answers, at `from` or later, that they gave when they were retired. A
// canceled try doesn't count.
fn first_answer_when_retired(plays: [Play], seat: Size, from: Size) -> Size? {
  claim never panics
  claim (result is none) == every i in from..plays.size {
    if plays[i].answer?.seat == seat and not is_canceled(plays, i) {
      scoring.status(plays[..i], seat) is :eligible
    }
  }

  for at in from..plays.size {
    if plays[at].answer?.seat != seat or is_canceled(plays, at) { continue }
    if scoring.status(plays[..at], seat) != :eligible { return at }
  }

  none
}

// Gives the answer at `position` to the quizzer in `seat`.
// allow(slow-guard): a sheet has at most 200 plays.
pub fn Sheet.correct(edit self, position: Size, seat: Size) {
  claim never panics
  spec was = old self
  claim succeeds == move_specs.can_correct(was, position, seat)
  claim if fails { self == was } else { move_specs.moves_answer(was.plays, @plays, position, seat) }
  claim self == Sheet { ..was, plays: @plays }

  check(@why_not_correct(position, seat))
  @plays[position] = @plays[position].corrected_to(seat)
  proof correction_keeps_sheet_valid(was, @plays, position, seat)
}

// ## Challenges

pub fn Sheet.why_not_challenge(self) -> Refusal? {
  if @why_not_take_back() is some(reason) { return reason }
  if @plays.last()?.answer is none { :no_ruling } else { none }
}

// allow(slow-guard): a sheet has at most 200 plays.
pub fn Sheet.challenge(edit self, coach_id: Str, reason: plays.Remark) {
  claim never panics
  spec was = old self
  claim succeeds == move_specs.can_challenge(was)
  claim if fails { self == was } else { move_specs.adds_challenge(was, self, coach_id, reason) }
  claim if succeeds { @has_open_challenge() }

  check(@why_not_challenge())
  @plays[@plays.size - 1].challenge = Challenge { coach_id, reason }
}

pub fn Sheet.why_not_decide(self) -> Refusal? {
  if why_not_playing(@phase) is some(reason) { return reason }
  if @plays.last() is some(latest) and latest.is_under_challenge() { none } else { :no_challenge }
}

// allow(slow-guard): a sheet has at most 200 plays.
pub fn Sheet.decide(edit self, verdict: Verdict) {
  claim never panics
  spec was = old self
  claim succeeds == move_specs.can_decide(was)
  claim if fails { self == was } else { move_specs.adds_verdict(was, self, verdict) }
  claim if succeeds {
    not @has_open_challenge() and @plays.last()?.decision() == verdict.decision
  }

  check(@why_not_decide())
  latest = @plays.size - 1
  challenge = copy (@plays[latest].challenge else panic("the latest play is under challenge"))
  @plays[latest].challenge = Challenge { ..challenge, verdict }
}

// ## Finishing

pub fn Sheet.why_not_finish(self) -> Refusal? {
  if @why_halted() is some(reason) { return reason }
  if @has_open_rebound() { return :rebound_is_open }
  if count_asked(@plays) == 0 { :nothing_recorded } else { none }
}

pub fn Sheet.finish(edit self) {
  claim never panics
  spec was = old self
  claim succeeds == move_specs.can_finish(was)
  claim if fails { self == was } else { self == Sheet { ..was, phase: :final } }

  check(@why_not_finish())
  @phase = :final
}
