// Plays matches at random, and compares them with a scorekeeper who works by hand: one who keeps
// running totals and a note of who has tried the question, and rubs out the last entry to change
// it. To correct an earlier one, they write out a fair copy of the whole sheet.
import ./helpers/sheets { verdict }
import ./scoring { Seat }

// Seats 0 to 3 are the first team's, 4 to 6 the second's, and 7 a third's.
type Place = Int where 0 <= it < 8

type Move =
  | answer(Place, Ruling)
  | nobody
  | take_back
  | challenge
  | decide(Decision)
  | arrive(Place)
  | correct(u8, Place)

fn side_of(seat: Int) -> Size {
  if seat < 4 { 0 } else if seat < 7 { 1 } else { 2 }
}

// `tried` has the teams that have missed the question that's being asked.
data Totals {
  right: List<Int> = List.filled(8, 0),
  wrong: List<Int> = List.filled(8, 0),
  members: List<Int> = [0, 0, 0],
  scores: List<Int> = [0, 0, 0],
  asked: Int = 0,
  tried: List<Int> = [],
}

fn Totals.is_retired(self, seat: Int) -> Bool { @right[seat] == 4 or @wrong[seat] == 3 }

fn Totals.leads(self, side: Int) -> Bool { @scores.all(score => score <= @scores[side]) }

fn Totals.end_question(edit self) {
  @asked += 1
  @tried.clear()
}

type Progress = recorded | challenged | decided

// `has_rival` is whether another team could have taken a miss when it was made, and `first` is who
// was written down then.
data Entry {
  before: Totals,
  answer: (Place, Bool)?,
  first: Place? = none,
  has_rival: Bool = false,
  progress: Progress = :recorded,
  decision: Decision? = none,
  is_canceled: Bool = false,
}

data Paper {
  teams: Int,
  questions: Int,
  has_rebounds: Bool,
  present: List<Int>,
  totals: Totals = Totals {},
  entries: List<Entry> = [],
}

fn Paper.may_ask(self) -> Bool {
  @entries.last()?.progress != :challenged
    and (@totals.asked < @questions
      or @totals.scores[..@teams].count(score => score == @totals.scores.max()) > 1)
}

fn Paper.may_try(self, seat: Int) -> Bool {
  not @totals.is_retired(seat)
    and not @totals.tried.has(side_of(seat))
    and (@totals.asked < @questions or @totals.leads(side_of(seat)))
}

fn Paper.enter(edit self, seat: Place, is_right: Bool, has_rival: Bool) {
  side = side_of(seat)
  if not is_right {
    @totals.wrong[seat] += 1
    @totals.tried.push(side)
    if not has_rival { @totals.end_question() }
    return
  }

  @totals.right[seat] += 1
  @totals.scores[side] += if @totals.tried.is_empty() { 20 } else { 10 }
  @totals.end_question()
  if @totals.right[seat] > 1 { return }
  @totals.members[side] += 1
  if @totals.members[side] >= 3 { @totals.scores[side] += 10 }
}

fn Paper.write(edit self, entry: Entry) {
  @entries.push(Entry { ..entry, before: @totals })
  if entry.answer is some((seat, is_right)) {
    @enter(seat, is_right, entry.has_rival)
  } else {
    @totals.end_question()
  }
}

fn Paper.decide(edit self, decision: Decision) {
  last = @entries.size - 1
  @entries[last].progress = :decided
  @entries[last].decision = decision
  entry = copy @entries[last]
  (seat, was_right) = entry.answer else never
  if decision == :thrown_out {
    first_try = last - entry.before.tried.size
    @totals = @entries[first_try].before
    for at in first_try..=last { @entries[at].is_canceled = true }
  }

  if decision == :overturned {
    @totals = entry.before
    @enter(seat, not was_right, entry.has_rival)
  }
}

// Returns whether the correction is allowed.
fn Paper.correct(edit self, position: Int, seat: Place) -> Bool {
  slip = copy (@entries.get(position) else return false)
  (given, is_right) = slip.answer else return false
  if slip.progress != :recorded or slip.is_canceled { return false }
  if seat == given or side_of(seat) != side_of(given) or not @present.has(seat) { return false }
  if @entries.any(it => it.progress == :challenged or it.before.asked >= @questions) {
    return false
  }

  var fair_copy = Paper { ..self, totals: Totals {}, entries: [] }
  for at, written in @entries {
    entry = if at == position { Entry { ..slip, answer: (seat, is_right) } } else { copy written }
    is_too_late = entry.answer is some((quizzer, _)) and fair_copy.totals.is_retired(quizzer)
    if is_too_late and not entry.is_canceled { return false }
    fair_copy.write(entry)
    if entry.decision is some(decision) { fair_copy.decide(decision) }
  }

  self = fair_copy
  true
}

// Turns any number into the position of an entry, or the one just past the last.
fn position_among(entries: Size, drawn: u8) -> Size { Int(drawn) % (entries + 1) }

// Returns whether the move is allowed.
fn Paper.make(edit self, move: Move) -> Bool {
  (progress, last, present) = (@entries.last()?.progress, @entries.size - 1, copy @present)
  match move {
    :answer(seat, ruling) if @may_ask() and present.has(seat) and @may_try(seat) => {
      has_rival = @has_rebounds and present.any(it => side_of(it) != side_of(seat) and @may_try(it))
      @write(Entry { before: @totals, answer: (seat, ruling is :right), first: seat, has_rival })
    }
    :nobody if @may_ask() => @write(Entry { before: @totals, answer: none })
    :take_back if progress == :recorded => @totals = @entries.remove(last).before
    :challenge if progress == :recorded and @entries[last].answer is not none =>
      @entries[last].progress = :challenged
    :decide(decision) if progress == :challenged => @decide(decision)
    :arrive(seat) if side_of(seat) < @teams and not present.has(seat) => @present.push(seat)
    :correct(drawn, seat) => return @correct(position_among(@entries.size, drawn), seat)
    else => return false
  }

  true
}

fn seat_for(place: Int) -> Seat { Seat { quizzer_id: "q{place}", side: side_of(place) } }

// The sheet numbers its seats in the order in which they were taken.
fn position_of(played: Sheet, place: Int) -> Size {
  played.seats.find(seat_for(place)) else played.seats.size
}

fn make(edit played: Sheet, move: Move) {
  match move {
    :answer(place, ruling) => played.record(Answer { seat: position_of(played, place), ruling })
    :nobody => played.record(none)
    :take_back => played.take_back()
    :challenge => played.challenge("cora", "")
    :decide(decision) => played.decide(verdict(decision))
    :arrive(place) => played.seat_late_arrival(seat_for(place))
    :correct(drawn, place) =>
      played.correct(position_among(played.plays.size, drawn), position_of(played, place))
  }
}

fn expect_same(played: Sheet, paper: Paper) {
  totals = paper.totals
  expect played.scores() == totals.scores[..paper.teams]
  expect sheet.count_asked(played.plays) == totals.asked
  expect played.has_open_rebound() != totals.tried.is_empty()
  is_halted = paper.entries.last()?.progress == :challenged
  expect (played.why_not_finish() is none)
    == (not is_halted and totals.asked > 0 and totals.tried.is_empty())
  for seat, place in paper.present {
    expect scoring.count(played.plays, seat, :right) == totals.right[place]
    expect scoring.count(played.plays, seat, :wrong) == totals.wrong[place]
    expect totals.is_retired(place) == (scoring.status(played.plays, seat) != :eligible)
    expect (played.why_not_answer(seat) is none) == (paper.may_ask() and paper.may_try(place))
  }
}

fn expect_same_log(played: Sheet, paper: Paper) {
  log = of_sheet(state.empty_state(), played, played.seats.map(seat => copy seat.quizzer_id))
  for at, entry in paper.entries {
    (place, _) = entry.answer else continue
    first = entry.first else never
    logged = log[at].answer else never
    expect logged.name == "q{place}" and (log[at].counted is none) == entry.is_canceled
    expect logged.first_recorded_as == if first == place { none } else { "q{first}" }
  }

  expect log.map(play => play.number) == paper.entries.map(entry => entry.before.asked + 1)
  expect log.map(play => play.is_rebound) == paper.entries.map(entry => entry.before.tried.size > 0)
  for side in 0..paper.teams {
    effects = log.filter(play => play.answer?.side == side).filter_map(play => play.counted)
    expect effects.sum(effect => effect.points + effect.bonus) == paper.totals.scores[side]
    expect effects.sum(effect => effect.bonus) == 10 * max(0, paper.totals.members[side] - 2)
  }

  for seat, place in paper.present {
    misses = log.count(play => play.answer?.seat == seat and play.counted?.ruling == :wrong)
    expect misses == paper.totals.wrong[place]
  }
}

// Each round answers and then perhaps challenges, so that retirements and decisions both come up.
// It ends by trying a correction.
type Rounds = [(Place, Ruling, Decision?, Move, (u8, Place)); 20]

fn play_by_hand(take paper: Paper, rounds: Rounds) {
  var by_hand = paper
  var played = Sheet {
    team_ids: List.filled_by(by_hand.teams, side => Text("team {side}")),
    questions: by_hand.questions,
    has_rebounds: by_hand.has_rebounds,
  }

  played.start(by_hand.present.map(place => seat_for(place)))
  for (seat, ruling, decision, stray, (drawn, teammate)) in rounds {
    var moves: List<Move> = [:answer(seat, ruling), stray]
    if decision is some(chosen) { moves.extend([:challenge, :decide(chosen)]) }
    moves.push(:correct(drawn, teammate))
    for move in moves {
      // It's for the mutation, and not the sheet, to turn away a team that isn't in the match.
      if move is :arrive(place) and side_of(place) >= by_hand.teams { continue }
      expect by_hand.make(move) != (make(edit played, move) fails _)
      expect_same(played, by_hand)
    }
  }

  expect_same_log(played, by_hand)
}

test "any match without rebounds is refereed and scored as it would be by hand" (rounds: Rounds) {
  present = List.filled_by(7, place => place)
  play_by_hand(Paper { teams: 2, questions: 50, has_rebounds: false, present }, rounds)
}

// Short benches run out of quizzers, and short matches go to tie-breakers.
test "any match with rebounds is refereed and scored as it would be by hand" (
  rounds: Rounds,
  has_three: Bool,
  has_short_benches: Bool,
  is_short: Bool,
) {
  var present: List<Int> = if has_short_benches { [0, 4] } else { [0, 1, 2, 3, 4, 5, 6] }
  if has_three { present.push(7) }
  (teams, questions) = (if has_three { 3 } else { 2 }, if is_short { 2 } else { 50 })
  play_by_hand(Paper { teams, questions, has_rebounds: true, present }, rounds)
}
