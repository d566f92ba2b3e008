// Plays matches at random, and compares them with a scorekeeper who works by hand: one who keeps
// running totals and a note of who has tried the question, and rubs out the last entry to change
// it.
import ./scoring { Seat }
import ./sheet { verdict }

// Seats 0 to 3 are the first team's, 4 to 6 the second's, and 7 a third's.
type Place = Int where 0 <= it < 8

type Move =
  | answer(Place, Ruling)
  | nobody
  | take_back
  | challenge
  | decide(Decision)
  | arrive(Place)

fn side_of(seat: Int) -> Size {
  if seat < 4 { 0 } else if seat < 7 { 1 } else { 2 }
}

// `tried` has the teams that have missed the question that's being asked.
data Totals {
  right: List<Int> = List.filled(8, 0),
  wrong: List<Int> = List.filled(8, 0),
  members: List<Int> = [0, 0, 0],
  scores: List<Int> = [0, 0, 0],
  asked: Int = 0,
  tried: List<Int> = [],
}

fn Totals.is_retired(self, seat: Int) -> Bool { @right[seat] == 4 or @wrong[seat] == 3 }

fn Totals.leads(self, side: Int) -> Bool { @scores.all(score => score <= @scores[side]) }

fn Totals.end_question(edit self) {
  @asked += 1
  @tried.clear()
}

type Progress = recorded | challenged | decided

// `present` has those who were seated when it was made.
data Entry {
  before: Totals,
  answer: (Place, Bool)?,
  present: List<Int>,
  progress: Progress = :recorded,
}

data Paper {
  teams: Int,
  questions: Int,
  has_rebounds: Bool,
  present: List<Int>,
  totals: Totals = Totals {},
  entries: List<Entry> = [],
}

fn Paper.may_ask(self) -> Bool {
  @entries.last()?.progress != :challenged
    and (@totals.asked < @questions
      or @totals.scores[..@teams].count(score => score == @totals.scores.max()) > 1)
}

fn Paper.may_try(self, seat: Int) -> Bool {
  not @totals.is_retired(seat)
    and not @totals.tried.has(side_of(seat))
    and (@totals.asked < @questions or @totals.leads(side_of(seat)))
}

fn Paper.enter(edit self, seat: Place, is_right: Bool, present: [Int]) {
  side = side_of(seat)
  if not is_right {
    @totals.wrong[seat] += 1
    @totals.tried.push(side)
    if not @has_rebounds or not present.any(other => @may_try(other)) { @totals.end_question() }
    return
  }

  @totals.right[seat] += 1
  @totals.scores[side] += if @totals.tried.is_empty() { 20 } else { 10 }
  @totals.end_question()
  if @totals.right[seat] > 1 { return }
  @totals.members[side] += 1
  if @totals.members[side] >= 3 { @totals.scores[side] += 10 }
}

// Returns whether the move is allowed.
fn Paper.make(edit self, move: Move) -> Bool {
  (progress, last, present) = (@entries.last()?.progress, @entries.size - 1, copy @present)
  match move {
    :answer(seat, ruling) if @may_ask() and present.has(seat) and @may_try(seat) => {
      @entries.push(Entry { before: @totals, answer: (seat, ruling is :right), present })
      @enter(seat, ruling is :right, present)
    }
    :nobody if @may_ask() => {
      @entries.push(Entry { before: @totals, answer: none, present })
      @totals.end_question()
    }
    :take_back if progress == :recorded => @totals = @entries.remove(last).before
    :challenge if progress == :recorded and @entries[last].answer is not none =>
      @entries[last].progress = :challenged
    :decide(decision) if progress == :challenged => {
      @entries[last].progress = :decided
      entry = copy @entries[last]
      (seat, was_right) = entry.answer else never
      if decision == :thrown_out { @totals = @entries[last - entry.before.tried.size].before }
      if decision == :overturned {
        @totals = entry.before
        @enter(seat, not was_right, entry.present)
      }
    }
    :arrive(seat) if side_of(seat) < @teams and not present.has(seat) => @present.push(seat)
    else => return false
  }

  true
}

fn seat_for(place: Int) -> Seat { Seat { quizzer_id: "q{place}", side: side_of(place) } }

// The sheet numbers its seats in the order in which they were taken.
fn position_of(played: Sheet, place: Int) -> Size {
  played.seats.find(seat_for(place)) else played.seats.size
}

fn make(edit played: Sheet, move: Move) {
  match move {
    :answer(place, ruling) => played.record(Answer { seat: position_of(played, place), ruling })
    :nobody => played.record(none)
    :take_back => played.take_back()
    :challenge => played.challenge("cora", "")
    :decide(decision) => played.decide(verdict(decision))
    :arrive(place) => played.seat_late_arrival(seat_for(place))
  }
}

fn expect_same(played: Sheet, paper: Paper) {
  totals = paper.totals
  expect played.scores() == totals.scores[..paper.teams]
  expect sheet.count_asked(played.plays) == totals.asked
  expect played.has_open_rebound() != totals.tried.is_empty()
  is_halted = paper.entries.last()?.progress == :challenged
  expect (played.why_not_finish() is none)
    == (not is_halted and totals.asked > 0 and totals.tried.is_empty())
  for seat, place in paper.present {
    expect scoring.count(played.plays, seat, :right) == totals.right[place]
    expect scoring.count(played.plays, seat, :wrong) == totals.wrong[place]
    expect totals.is_retired(place) == (scoring.status(played.plays, seat) != :eligible)
    expect (played.why_not_answer(seat) is none) == (paper.may_ask() and paper.may_try(place))
  }
}

fn expect_same_log(played: Sheet, paper: Paper) {
  log = of_sheet(state.empty_state(), played, List.filled(8, Text("Someone")))
  expect log.map(play => play.number) == paper.entries.map(entry => entry.before.asked + 1)
  expect log.map(play => play.is_rebound) == paper.entries.map(entry => entry.before.tried.size > 0)
  for side in 0..paper.teams {
    effects = log.filter(play => play.answer?.side == side).filter_map(play => play.counted)
    expect effects.sum(effect => effect.points + effect.bonus) == paper.totals.scores[side]
    expect effects.sum(effect => effect.bonus) == 10 * max(0, paper.totals.members[side] - 2)
  }

  for seat, place in paper.present {
    misses = log.count(play => play.answer?.seat == seat and play.counted?.ruling == :wrong)
    expect misses == paper.totals.wrong[place]
  }
}

// Each round answers and then perhaps challenges, so that retirements and decisions both come up.
type Rounds = [(Place, Ruling, Decision?, Move); 20]

fn play_by_hand(take paper: Paper, rounds: Rounds) {
  var by_hand = paper
  var played = Sheet {
    team_ids: List.filled_by(by_hand.teams, side => Text("team {side}")),
    questions: by_hand.questions,
    has_rebounds: by_hand.has_rebounds,
  }

  played.start(by_hand.present.map(place => seat_for(place)))
  for (seat, ruling, decision, stray) in rounds {
    var moves: List<Move> = [:answer(seat, ruling), stray]
    if decision is some(chosen) { moves.extend([:challenge, :decide(chosen)]) }
    for move in moves {
      // It's for the mutation, and not the sheet, to turn away a team that isn't in the match.
      if move is :arrive(place) and side_of(place) >= by_hand.teams { continue }
      expect by_hand.make(move) != (make(edit played, move) fails _)
      expect_same(played, by_hand)
    }
  }

  expect_same_log(played, by_hand)
}

test "any match without rebounds is refereed and scored as it would be by hand" (rounds: Rounds) {
  present = List.filled_by(7, place => place)
  play_by_hand(Paper { teams: 2, questions: 50, has_rebounds: false, present }, rounds)
}

// Short benches run out of quizzers, and short matches go to tie-breakers.
test "so is any match with rebounds" (
  rounds: Rounds,
  has_three: Bool,
  has_short_benches: Bool,
  is_short: Bool,
) {
  var present: List<Int> = if has_short_benches { [0, 4] } else { [0, 1, 2, 3, 4, 5, 6] }
  if has_three { present.push(7) }
  (teams, questions) = (if has_three { 3 } else { 2 }, if is_short { 2 } else { 50 })
  play_by_hand(Paper { teams, questions, has_rebounds: true, present }, rounds)
}
