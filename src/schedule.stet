// The club's sessions, as a list.
import server/backend { Now, User }
import ../share/swimming { Limits, Workout }
import ./access { Member }
import ./board { Standing, standing_of }
import ./grouping
import ./session { Plan, Session, Stage }
import ./state { State }

pub data Listing {
  key id: Text,
  plan: Plan,
  limits: Limits,
  stage: Stage,
  lanes: List<List<Workout>>,  // Each swimmer is just their workout.
  waiting: Int,
  standing: Standing,
}

// `next` is the cursor for the following page, if there is one.
pub data PastPage { listings: List<Listing>, next: Text? }

const page_size = 20

// A session stays here until it ends, since people look up their lane at the pool.
export query upcoming(user: User, now: Now, db: State) -> List<Listing> {
  viewer = access.member(user)
  db.upcoming_ids(now).map(id => Listing(id, access.any_session(db, viewer, id), viewer, now))
}

// Gives the latest first.
export query past(user: User, now: Now, db: State, cursor: Text) -> PastPage {
  viewer = access.member(user)
  latest_first = db.sessions.all_by(it => it.ends).before(now).reversed()
  page = latest_first.page(cursor, page_size, (id, saved) => Listing(id, saved, viewer, now))
  PastPage { listings: page.items, next: page.next }
}

fn Listing.new(id: Str, saved: Session, viewer: Member, now: Moment) -> Listing {
  sheet = saved.sheet
  Listing {
    id,
    plan: saved.plan,
    limits: sheet.limits,
    stage: saved.stage(now),
    lanes: grouping.arrange(sheet.confirmed, sheet.limits).map(lane => lane.map(it => it.workout)),
    waiting: sheet.waiting.size,
    standing: standing_of(viewer.id, sheet),
  }
}
