// Plays matches at random, and compares them with a scorekeeper who works by hand: one who keeps
// running totals, and rubs out the last entry to change it.
import ./sheet { sheet_after, verdict }

type Place = Int where 0 <= it < 7
type Move = answer(Place, Ruling) | nobody | take_back | challenge | decide(Decision)

data Totals {
  right: List<Int> = List.filled(7, 0),
  wrong: List<Int> = List.filled(7, 0),
  members: List<Int> = [0, 0],
  scores: List<Int> = [0, 0],
}

fn Totals.is_retired(self, seat: Place) -> Bool { @right[seat] == 4 or @wrong[seat] == 3 }

fn Totals.enter(edit self, seat: Place, is_right: Bool) {
  side = if seat < 4 { 0 } else { 1 }
  if not is_right {
    @wrong[seat] += 1
    return
  }

  @right[seat] += 1
  @scores[side] += 20
  if @right[seat] > 1 { return }
  @members[side] += 1
  if @members[side] >= 3 { @scores[side] += 10 }
}

type Progress = recorded | challenged | decided
data Entry { before: Totals, answer: (Place, Bool)?, progress: Progress = :recorded }
data Paper { totals: Totals = Totals {}, entries: List<Entry> = [] }

// Returns whether the move is allowed.
fn Paper.make(edit self, move: Move) -> Bool {
  (progress, last) = (@entries.last()?.progress, @entries.size - 1)
  match move {
    :answer(seat, ruling) if progress != :challenged and not @totals.is_retired(seat) => {
      @entries.push(Entry { before: @totals, answer: (seat, ruling is :right) })
      @totals.enter(seat, ruling is :right)
    }
    :nobody if progress != :challenged => @entries.push(Entry { before: @totals, answer: none })
    :take_back if progress == :recorded => @totals = @entries.remove(last).before
    :challenge if progress == :recorded and @entries[last].answer is not none =>
      @entries[last].progress = :challenged
    :decide(decision) if progress == :challenged => {
      @entries[last].progress = :decided
      (seat, was_right) = @entries[last].answer else never
      if decision != :stands { @totals = @entries[last].before }
      if decision == :overturned { @totals.enter(seat, not was_right) }
    }
    else => return false
  }

  true
}

fn make(edit played: Sheet, move: Move) {
  match move {
    :answer(seat, ruling) => played.record(Answer { seat, ruling })
    :nobody => played.record(none)
    :take_back => played.take_back()
    :challenge => played.challenge("cora", "")
    :decide(decision) => played.decide(verdict(decision))
  }
}

fn points_in_log(played: Sheet, side: Int) -> Int {
  log = of_sheet(state.empty_state(), played, List.filled(7, Text("Someone")))
  log.filter(play => play.answer?.side == side).sum(play => play.counted?.points else 0)
}

// Each round answers and then perhaps challenges, so that retirements and decisions both come up.
test "any match is refereed and scored as it would be by hand" (
  rounds: [(Place, Ruling, Decision?, Move); 20],
) {
  var played = sheet_after([], questions: 50), paper = Paper {}
  for (seat, ruling, decision, stray) in rounds {
    var moves: List<Move> = [:answer(seat, ruling), stray]
    if decision is some(chosen) { moves.extend([:challenge, :decide(chosen)]) }
    for move in moves {
      expect paper.make(move) != (make(edit played, move) fails _)
      expect played.scores() == paper.totals.scores
    }

    expect scoring.count(played.plays, seat, :right) == paper.totals.right[seat]
    expect scoring.count(played.plays, seat, :wrong) == paper.totals.wrong[seat]
    expect paper.totals.is_retired(seat) == (scoring.status(played.plays, seat) != :eligible)
  }

  expect [points_in_log(played, 0), points_in_log(played, 1)] == paper.totals.scores
}
