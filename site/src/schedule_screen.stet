// The sessions to come, and those that are over.
import icons { Icon }
import locale
import ../../src/account
import ../../src/schedule { Listing }
import ./layout { Club }
import ./session_parts { WorkoutBadge, hours }

view ScheduleScreen() at "/" in Club {
  live me = await Server.account.me()
  live listings = await Server.schedule.upcoming()

  <header>
    <hgroup>
      <h1>"Sessions"</h1><p>"Pick a session and a workout, and we'll find a lane at your pace."</p>
    </hgroup>
    <a class="button ghost" href="/past">"Past sessions"</a>
    if @me.is_coach {
      <a class="button primary" href="/post"><Icon name={icons.plus}/>"Post a session"</a>
    }
  </header>
  if @listings.is_empty() { <p class="empty">"No sessions are coming up."</p> }
  <Listings listings={@listings}/>
}

view PastScreen(cursor: Text = "") at "/past" in Club {
  live page = await Server.schedule.past(cursor)

  <title>"Past sessions"</title>
  <header><h1>"Past sessions"</h1><a class="button ghost" href="/">"Coming up"</a></header>
  if @page.listings.is_empty() {
    <p class="empty">"Sessions are listed here once they're over."</p>
  }
  <Listings listings={@page.listings}/>
  if @page.next is some(next) { <a href="/past?cursor={next}">"Older sessions"</a> }
}

view Listings(listings: List<Listing>) {
  <ul class="listings">
    for listing in listings {
      plan = listing.plan
      <li class="card listing" class.canceled={listing.stage is :canceled}>
        <time datetime="{plan.date}">
          "{locale.date(plan.date, :short_weekday)} "
          <b>"{plan.date.day}"</b>
          " {locale.date(plan.date, :short_month)}"
        </time>
        <div class="about">
          <div class="row">
            <h2><a href="/sessions/{listing.id}">{plan.title}</a></h2><Status listing={listing}/>
          </div>
          <p class="muted">"{hours(plan)} · {plan.pool}"</p>
          <div class="row">
            for offer in plan.offers { <WorkoutBadge workout={offer.workout}/> }
          </div>
        </div>
        <Occupancy listing={listing}/>
      </li>
    }
  </ul>
}

view Status(listing: Listing) {
  if listing.stage is :canceled {
    <span class="badge standing danger">"Canceled"</span>
  } else if listing.standing is :in_lane(lane) {
    <span class="badge standing success"><Icon name={icons.check}/>"Lane {lane}"</span>
  } else if listing.standing is :waiting(turn) {
    <span class="badge standing warning">"Waiting, number {turn}"</span>
  }
}

// A small pool, with a dot for each place.
view Occupancy(listing: Listing) {
  <div class="occupancy">
    <div class="small-pool" aria-hidden="true">
      for lane in 0..listing.limits.lanes {
        <div>
          for place in 0..listing.limits.per_lane {
            if listing.lanes.get(lane) is some(taken) and taken.get(place) is some(workout) {
              <i class="workout-{workout.name}"></i>
            } else {
              <i></i>
            }
          }
        </div>
      }
    </div>
    <small>
      "{listing.lanes.flatten().size} swimming"
      if listing.waiting > 0 { ", {listing.waiting} waiting" }
    </small>
  </div>
}
