test "a job has two to ten tracks, and a goal that suits them" {
  expect json.try_decode<Job>(
    each(
      `{"tracks":2,"goal":"sort"}`,
      `{"tracks":10,"goal":{"lightest":9}}`,
      `{"tracks":2,"goal":{"heaviest":1}}`,
      `{"tracks":9,"goal":"middle"}`,
    )
  ) is not none

  expect json.try_decode<Job>(
    each(
      `{"tracks":1,"goal":"sort"}`,
      `{"tracks":11,"goal":"sort"}`,
      `{"tracks":4,"goal":{"lightest":0}}`,
      `{"tracks":4,"goal":{"heaviest":4}}`,
      `{"tracks":4,"goal":"middle"}`,
    )
  ) is none
}

test "a row is judged as it would be against the sorted marbles" (weights: [u8; 5]) {
  row = weights.map(weight => Int(weight) % 4)  // so that there are ties
  (sorted, count) = (row.sorted(), each(1..5))
  expect is_done(:sort, row) == (row == sorted)
  expect is_done(:lightest(count), row) == (row[..count].sorted() == sorted[..count])
  expect is_done(:heaviest(count), row) == (row[5 - count..].sorted() == sorted[5 - count..])
  expect is_done(:middle, row) == (row[2] == sorted[2] and row[..2].sorted() == sorted[..2])
}

fn is_done(goal: Goal, row: [Int]) -> Bool {
  Job { tracks: row.size, goal }.find_mistake(row) is none
}

test "a mistake names two tracks that the job cares about" {
  job = Job { tracks: 4, goal: :lightest(2) }
  expect job.find_mistake([2, 1, 4, 3]) is none
  expect job.find_mistake([3, 1, 4, 2]) == Mistake { left: 1, right: 4 }
}
