test "a time is read as minutes and two digits of seconds" {
  expect TrialTime.read(each("6:05", " 6.05 ", "06,05")) == TrialTime { seconds: 365 }
  expect TrialTime.read(each("", "365", "6:5", "6:60", "2:59", "20:01", "-6:05", "6:05.3")) is none
}

test "a time reads back as it's written" (clocked: TrialTime) {
  expect TrialTime.read("{clocked}") == clocked
}

test "a pace is rounded to the nearest second, and a half goes to the slower" {
  expect [400, 401, 402, 403].map(seconds => TrialTime { seconds }.pace()) == [100, 100, 101, 101]
}

test "a trial counts for 90 days" {
  trial = Trial {
    swum_on: time.Date { year: 2027, month: 1, day: 1 },
    clocked: TrialTime { seconds: 400 },
  }

  expect trial.is_recent_on(time.Date { year: 2027, month: 4, day: 1 })
  expect not trial.is_recent_on(time.Date { year: 2027, month: 4, day: 2 })
}
