import ./helpers/sheets { decided, right, seven_seats, wrong }

fn scores(plays: [Play]) -> (Int, Int) {
  (tally(seven_seats(), plays, 0).score(), tally(seven_seats(), plays, 1).score())
}

test "the fourth right answer retires a quizzer with honors, and the third wrong one without" {
  close = [right(0), wrong(0), right(0), right(1), wrong(0), right(0), wrong(1)]
  expect status(close, 0) is :eligible
  expect status(close + [right(0)], 0) is :honors
  expect status(close + [wrong(0)], 0) is :out
}

test "a team's third and each later different member earns one bonus" {
  expect scores([]) == (0, 0)
  expect scores([right(0), right(1), right(0), wrong(2)]) == (60, 0)
  expect scores([right(0), right(1), right(2)]) == (70, 0)
  expect scores([right(0), right(1), right(2), right(2)]) == (90, 0)
  expect scores([right(0), right(1), right(2), right(3)]) == (100, 0)
}

test "another team's members don't count toward a bonus" {
  expect scores([right(0), right(4), right(5), right(1)]) == (40, 40)
}

test "an answer counts as the quizmaster decided" {
  two = [right(0), right(1)]
  expect scores(two + [decided(right(2), :stands)]) == (70, 0)
  expect scores(two + [decided(right(2), each(:overturned, :thrown_out))]) == (40, 0)
  expect scores(two + [decided(wrong(2), :overturned)]) == (70, 0)
  expect count([decided(right(2), :overturned)], 2, :wrong) == 1
  expect count([decided(right(2), :thrown_out)], 2, :wrong) == 0
}

test "a bonus that was overturned goes to the next new member" {
  plays = [right(0), right(1), decided(right(2), :overturned)]
  expect earns_bonus(seven_seats(), plays, Answer { seat: each(2, 3), ruling: :right })
  expect not earns_bonus(seven_seats(), plays, Answer { seat: each(0, 4), ruling: :right })
  expect not earns_bonus(seven_seats(), plays, Answer { seat: 3, ruling: :wrong })
}
