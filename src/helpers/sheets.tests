// Getting people on and off a sheet in a scene, and reading it back.
import calls { ExportCall, Seen }
import server/scenarios { TestClient }
import ../../share/entries { Entry }
import ../../share/stamps { SignUpId, Stamp }
import ../../share/swimming { Workout }
import ../board { Board }
import ../planning
import ../sign_ups
import ./club { id_of, signed_in, swimmer_at }
import ./sessions { day, posted, three_workouts, tuesday }

// ## Steps

// `entering` and `withdrawing` give the call for the screen as it is now, to send now or late.
pub fn entering(
  viewer: TestClient,
  id: Str,
  workout: Workout = :endurance,
  second: Workout? = none,
) -> ExportCall<()> {
  shown = viewer.send(Server.board.show(id))
  Server.sign_ups.enter(Seen.of(shown.slot), shown.my_entry?.stamp, workout, second: second)
}

// Someone who isn't on the sheet names a sign-up that they never had.
pub fn withdrawing(swimmer: TestClient, id: Str) -> ExportCall<()> {
  Server.sign_ups.withdraw(id, swimmer.send(Server.board.show(id)).my_entry?.stamp else Stamp {})
}

// Adds a swimmer to the club, and signs them up.
pub fn signed_up(
  id: Str,
  name: Str,
  pace: Int,
  workout: Workout = :endurance,
  second: Workout? = none,
) -> TestClient {
  swimmer = swimmer_at(name, pace)
  swimmer.send(entering(swimmer, id, workout: workout, second: second))
  swimmer
}

pub fn withdraws(name: Str, id: Str) {
  swimmer = signed_in(name)
  swimmer.send(withdrawing(swimmer, id))
}

pub fn takes_off(coach: TestClient, id: Str, name: Str) {
  coach.send(Server.planning.take_off(id, sign_up_of(coach, id, name)))
}

// ## Sheets that several scenes start from

const squad: [(Str, Int)] = [
  ("ann", 90), ("bo", 92), ("cy", 110), ("di", 112), ("ed", 111), ("flo", 113),
]

// Posts two lanes of two, which are "ann bo | cy di; ed flo".
pub fn full_session(coach: TestClient) -> Text {
  id = posted(coach, tuesday())
  for (name, pace) in squad { _ = signed_up(id, name, pace) }
  id
}

// Posts two lanes of two, in which Di chooses speed, else endurance, and gets endurance.
pub fn di_in_second(coach: TestClient) -> Text {
  id = posted(coach, three_workouts())
  _ = (signed_up(id, "ann", 90, workout: :speed), signed_up(id, "bo", 92, workout: :speed))
  _ = (signed_up(id, "cy", 94), signed_up(id, "di", 96, workout: :speed, second: :endurance))
  id
}

// Posts one lane, three weeks off, which is "ann; bo".
pub fn in_three_weeks(coach: TestClient) -> Text {
  var details = tuesday(lanes: 1)
  details.plan.date = day("2027-03-22")
  id = posted(coach, details)
  _ = (signed_up(id, "ann", 90), signed_up(id, "bo", 130))
  id
}

// ## Reading a sheet

// Gives the lanes and then who is waiting, as in "ann bo | cy; di".
pub fn sheet_text(viewer: TestClient, id: Str) -> Text {
  shown = viewer.send(Server.board.show(id))
  by_lane = shown.lanes.map(lane => lane.map(entry => entry.name).join(" ")).join(" | ")
  "{by_lane}; {shown.waiting.map(waiter => waiter.entry.name).join(" ")}"
}

// This is `sheet_text` with each lane's workout, and a star for anyone in their second choice.
pub fn workouts_text(viewer: TestClient, id: Str) -> Text {
  shown = viewer.send(Server.board.show(id))
  by_lane = shown.lanes.map(lane => "{lane.map(starred).join(" ")} ({lane[0].workout.name})")
  "{by_lane.join(" | ")}; {shown.waiting.map(waiter => starred(waiter.entry)).join(" ")}"
}

fn starred(entry: Entry) -> Text {
  if entry.is_in_second() { "{entry.name}*" } else { entry.name }
}

pub fn stamp_on(shown: Board, swimmer_id: Str) -> Stamp? {
  everyone = shown.lanes.flatten() + shown.waiting.map(waiter => waiter.entry)
  everyone.first_where(entry => entry.id == swimmer_id)?.stamp
}

pub fn sign_up_on(shown: Board, swimmer_id: Str) -> SignUpId {
  SignUpId { swimmer_id, number: stamp_on(shown, swimmer_id)?.number else 0 }
}

pub fn sign_up_of(coach: TestClient, id: Str, name: Str) -> SignUpId {
  sign_up_on(coach.send(Server.board.show(id)), id_of(coach, name))
}
