import ./grouping
import ./helpers/swimmers { at }

// Two lanes of two, with a gap of 10 seconds.
fn sheet_of(swimmers: [Swimmer]) -> Sheet {
  var sheet = Sheet { limits: Limits { lanes: 2, per_lane: 2, gap: 10 } }
  for swimmer in swimmers { sheet.join(swimmer) }
  sheet
}

fn ids(swimmers: [Swimmer]) -> Text { swimmers.map(swimmer => swimmer.id).join(" ") }

test "a pair is split up to admit a newcomer on each side of them" {
  sheet = sheet_of([at(100), at(105), at(90), at(115)])
  expect ids(sheet.confirmed) == "100 105 90 115"
}

test "someone who can't be fitted in waits, and doesn't hold up a newcomer who can" {
  sheet = sheet_of([at(90), at(120), at(150), at(95)])
  expect ids(sheet.confirmed) == "90 120 95" and ids(sheet.waiting) == "150"
}

test "a vacancy goes to the longest-waiting swimmer who fits, and not to the best match" {
  var sheet = sheet_of([at(90), at(92), at(120), at(122), at(150), at(100), at(91)])
  sheet.leave("92")
  expect ids(sheet.confirmed) == "90 120 122 100" and ids(sheet.waiting) == "150 91"
}

test "a lane that's freed admits several, in turn" {
  var sheet = sheet_of([at(90), at(90, :speed), at(150), at(120), at(155), at(151)])
  sheet.confirmed[1].id = "sprinter"
  sheet.leave("sprinter")
  expect ids(sheet.confirmed) == "90 150 155" and ids(sheet.waiting) == "120 151"
}

test "a confirmed swimmer's change is refused if anyone would be left without a lane" {
  var sheet = sheet_of([at(90), at(92), at(120)])
  expect sheet.amend(at(92, :speed)) fails NoRoom {}
  sheet.amend(at(120, :speed))
  expect sheet.confirmed == [at(90), at(92), at(120, :speed)]
}

test "someone who changes workout while waiting keeps their turn, and gets in if they now fit" {
  var sheet = sheet_of([at(90), at(120), at(91, :speed), at(150)])
  sheet.amend(at(91, :technique))
  expect sheet.waiting == [at(91, :technique), at(150)]
  sheet.amend(at(91))
  expect ids(sheet.confirmed) == "90 120 91"
}

test "the largest pool fills, and a lane that's added admits the next twelve in turn" {
  var sheet = Sheet { limits: Limits { lanes: 9, per_lane: 12, gap: 60 } }
  for i in 0..160 { sheet.enter(Swimmer { ..at(90 + i % 60), id: "{i}" }) }
  expect sheet.confirmed.size == 108
  sheet.set_limits(Limits { ..sheet.limits, lanes: 10 })
  expect sheet.everyone().map(it => it.id) == List.filled_by(160, i => "{i}")
  arranged = grouping.arrange(sheet.confirmed, sheet.limits)
  expect arranged.map(lane => lane.size) == List.filled(10, 12)
}

test "the limits can't be tightened past a confirmed swimmer" {
  var sheet = sheet_of([at(90), at(95), at(120)])
  limits = sheet.limits
  tighter = each(
    Limits { ..limits, lanes: 1 },
    Limits { ..limits, per_lane: 1 },
    Limits { ..limits, gap: 4 },
  )
  expect sheet.set_limits(tighter) fails NoRoom {}
  sheet.set_limits(Limits { ..limits, gap: 5 })
}

test "swimmers who could only move up together stay put" {
  (ann, bo) = (Swimmer("ann", 90, :speed, :endurance), Swimmer("bo", 91, :speed, :endurance))
  var sheet = sheet_of([at(92), at(120), ann, at(121)])
  sheet.set_limits(Limits { ..sheet.limits, per_lane: 3 })
  sheet.enter(bo)
  sheet.leave("92")
  expect sheet.confirmed == [at(120), ann.in_second(), at(121), bo.in_second()]
  sheet.leave("bo")
  expect sheet.confirmed == [at(120), ann, at(121)]
}
