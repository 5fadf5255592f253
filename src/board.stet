// One session as a member sees it, with its lanes, its waiting list and their own choices.
import server/backend { Now, User }
import ../share/entries { Entry }
import ../share/swimming { Limits, Pace, Trial, Workout }
import ./access { Member }
import ./account
import ./grouping
import ./lanes { Swimmer, can_share }
import ./session { Plan, Session, Stage }
import ./sheet { Sheet }
import ./sign_ups { Slot }
import ./state { State }

// What keeps someone out of the lanes.
pub type Obstacle = no_lane_for_workout | no_lane_at_pace | no_room

// `obstacles` has one for each of their choices, in order.
pub data Waiter { entry: Entry, obstacles: List<(Workout, Obstacle)> }

// Lanes and turns count from 1.
pub type Standing = absent | in_lane(Int) | waiting(Int)

// `workout` is the one that they'd have, or their first choice if they'd wait.
pub data Outcome { standing: Standing, workout: Workout }

// `outcome` is what the viewer would get by choosing these workouts now, or none if it's refused.
pub data Choice { first: Workout, second: Workout?, outcome: Outcome? }

pub data Board {
  slot: Slot,
  plan: Plan,
  zone: Text,
  limits: Limits,
  stage: Stage,
  lanes: List<List<Entry>>,
  waiting: List<Waiter>,
  my_entry: Entry?,
  standing: Standing,
  trial: Trial?,  // This is the viewer's latest, if it's recent enough for this session.
  choices: List<Choice>,
}

export query show(user: User, now: Now, db: State, id: Text) -> Board {
  // What's sent is the saved sheet, with each swimmer's own pace, workout, other choice and stamp.
  claim if succeeds {
    db.sessions.row(id) is some(saved)
      and result.limits == saved.sheet.limits
      and as_swimmers(result.lanes) == grouping.arrange(saved.sheet.confirmed, saved.sheet.limits)
      and result.waiting.map(waiter => as_swimmer(waiter.entry)) == saved.sheet.waiting
  }

  viewer = access.member(user)
  session = access.any_session(db, viewer, id)
  sheet = session.sheet
  latest = access.own_latest_trial(db, viewer)
  trial = if latest?.is_recent_on(session.plan.date) == true { latest } else { none }
  Board {
    slot: Slot(id, session),
    plan: session.plan,
    zone: session.zone,
    limits: sheet.limits,
    stage: session.stage(now),
    lanes: lanes_of(db, viewer, sheet),
    waiting: sheet.waiting.map(swimmer => Waiter {
      entry: entry_for(db, viewer, swimmer),
      obstacles: swimmer.choices()
        .map(workout => (workout, obstacle_for(Swimmer { ..swimmer, workout }, sheet))),
    }),
    my_entry: sheet.find(viewer.id).map(swimmer => entry_for(db, viewer, swimmer)),
    standing: standing_of(viewer.id, sheet),
    trial,
    choices: if trial is some(recent) {
      choices(session, viewer.id, recent.clocked.pace())
    } else {
      []
    },
  }
}

spec fn as_swimmer(entry: Entry) -> Swimmer {
  Entry { id, pace, workout, other, stamp, .. } = entry
  Swimmer { id, pace, workout, other, stamp }
}

spec fn as_swimmers(shown: [List<Entry>]) -> [[Swimmer]] {
  shown.map(lane => lane.map(entry => as_swimmer(entry)))
}

pub fn lanes_of(db: State, viewer: Member, sheet: Sheet) -> List<List<Entry>> {
  claim as_swimmers(result) == grouping.arrange(sheet.confirmed, sheet.limits)

  arranged = grouping.arrange(sheet.confirmed, sheet.limits)
  arranged.map(lane => lane.map(swimmer => entry_for(db, viewer, swimmer)))
}

pub fn entry_for(db: State, viewer: Member, swimmer: Swimmer) -> Entry {
  claim result.sign_up_id() == swimmer.sign_up_id()
  claim result.is_in_second() == swimmer.is_in_second()
  claim result.wishes().first == swimmer.choices()[0]
  claim result.wishes().second == swimmer.choices().get(1)

  Swimmer { id, pace, workout, other, stamp } = swimmer
  Entry { id, name: account.name_of(db, id), pace, workout, other, stamp, is_mine: id == viewer.id }
}

pub fn standing_of(id: Str, sheet: Sheet) -> Standing {
  if sheet.waiting.find_where(swimmer => swimmer.id == id) is some(turn) {
    return :waiting(turn + 1)
  }

  if not sheet.is_confirmed(id) { return :absent }
  arranged = grouping.arrange(sheet.confirmed, sheet.limits)
  index = arranged.find_where(lane => lane.any(swimmer => swimmer.id == id))
    else panic("every confirmed swimmer is in a lane")
  :in_lane(index + 1)
}

fn obstacle_for(waiter: Swimmer, sheet: Sheet) -> Obstacle {
  if not sheet.confirmed.any(other => other.workout == waiter.workout) {
    return :no_lane_for_workout
  }

  if sheet.confirmed.any(other => can_share(waiter, other, sheet.limits)) {
    :no_room
  } else {
    :no_lane_at_pace
  }
}

// Gives each workout by itself, and then each with each other one as its second choice.
fn choices(session: Session, viewer_id: Str, pace: Pace) -> List<Choice> {
  singles =
    session.plan.offers.map(offer => Choice(session.sheet, viewer_id, pace, offer.workout, none))
  may_anyone_move = session.sheet.confirmed.any(swimmer => swimmer.is_in_second())
  var pairs = List<Choice>()
  for single in singles {
    for fallback in singles {
      (first, second) = (single.first, fallback.first)
      if first == second { continue }

      // Trying a pair is slow on a full sheet, and it ends as one of its workouts would by itself,
      // unless the viewer gets their second choice and someone else's move then frees their first.
      if single.gets_a_place() or not fallback.gets_a_place() {
        pairs.push(Choice { first, second, outcome: single.outcome })
      } else if not may_anyone_move {
        pairs.push(Choice { first, second, outcome: fallback.outcome })
      } else {
        pairs.push(Choice(session.sheet, viewer_id, pace, first, second))
      }
    }
  }

  singles + pairs
}

fn Choice.new(sheet: Sheet, id: Str, pace: Pace, first: Workout, second: Workout?) -> Choice {
  Choice { first, second, outcome: outcome_for(Swimmer(id, pace, first, second), copy sheet) }
}

fn Choice.gets_a_place(self) -> Bool { @outcome?.standing is some(:in_lane(_)) }

fn outcome_for(swimmer: Swimmer, take sheet: Sheet) -> Outcome? {
  sheet.enter(swimmer) catch _ { return none }
  entry = sheet.find(swimmer.id) else panic("a sign-up that's accepted is on the sheet")
  Outcome { standing: standing_of(swimmer.id, sheet), workout: entry.workout }
}
