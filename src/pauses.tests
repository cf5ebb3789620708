const noon: Now = Moment.from_seconds(1_803_902_400)

fn called(ago: Duration) -> TimeOut { TimeOut("ann", time.date(noon), noon - ago) }

test "a pause may end just as the last two days begin, and no later" {
  expect refusal([], noon + 72h, 0, noon) is none
  expect refusal([], noon + 72h - 1ms, 0, noon) is some(:too_late)
  expect refusal([], noon - 1h, 0, noon) is some(:too_late)
}

test "a time-out may begin just as another ends, in whatever order they're listed" {
  expect refusal([called(24h), called(99h)], noon + 999h, 0, noon) is none
  expect refusal([called(24h - 1ms), called(99h)], noon + 999h, 0, noon) is some(:overlaps)
}
