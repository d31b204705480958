test "a job has two to ten tracks, and a goal that suits them" {
  expect json.try_decode<Job>(
    each(
      `{"tracks":2,"goal":"sort"}`,
      `{"tracks":10,"goal":{"lightest":9}}`,
      `{"tracks":2,"goal":{"heaviest":1}}`,
      `{"tracks":9,"goal":"middle"}`,
    )
  ) is not none

  expect json.try_decode<Job>(
    each(
      `{"tracks":1,"goal":"sort"}`,
      `{"tracks":11,"goal":"sort"}`,
      `{"tracks":4,"goal":{"lightest":0}}`,
      `{"tracks":4,"goal":{"heaviest":4}}`,
      `{"tracks":4,"goal":"middle"}`,
    )
  ) is none
}
