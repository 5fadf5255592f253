// The coach's forms for a session.
import editing { Draft }
import icons { Icon }
import locale
import router
import text_search
import widgets/combobox
import ../../share/swimming { Limits, Workout }
import ../../src/planning { Details, Weeks }
import ../../src/session { Offer, Plan }
import ./coming_off { ComingOff }
import ./layout { Club, Field }

view PostScreen() at "/post" in Club {
  live suggested = await Server.planning.suggestion()
  var draft = Draft<Details>.blank().preset((edit new) => {
    new.set(Details { ..@suggested, zone: @suggested.zone else locale.zone_name() else "UTC" })
  })

  fn post(details: Details, weeks: Weeks) {
    id = await Server.planning.post(details, weeks)
    router.push(if weeks == 1 { "/sessions/{id}" } else { "/" })
  }

  <title>"Post a session"</title>
  <h1>"Post a session"</h1>
  <form class="session-form" edits={edit @draft} key={1} on.submit={await post(form)}>
    <SessionFields draft={edit @draft}/>
    <WorkoutFields plan={edit @draft.plan}/>
    <label>
      "Repeat"
      <select name="weeks" value="1">
        <option value="1">"Just once"</option>
        for weeks in 2..=12 { <option value="{weeks}">"Weekly, for {weeks} weeks"</option> }
      </select>
    </label>
    <footer>
      <button type="button" on.click={router.push("/")}>"Cancel"</button>
      <button class="primary">"Post"</button>
    </footer>
  </form>
}

view EditScreen(id: Text) at "/sessions/{id}/edit" in Club {
  live saved = await Server.planning.details_of(id)
  var draft = Draft.of(@saved)

  <title>"Edit the session"</title>
  <h1>"Edit the session"</h1>
  <form
    class="session-form"
    edits={edit @draft}
    key={id}
    on.submit={
      await Server.planning.update(id, form)
      router.push("/sessions/{id}")
    }
  >
    <SessionFields draft={edit @draft}/>
    <ComingOff id={id} limits={@draft.limits.value() else @saved.limits}/>
    <WorkoutFields plan={edit @draft.plan}/>
    <footer>
      <button type="button" on.click={router.push("/sessions/{id}")}>"Cancel"</button>
      <button class="primary">"Save"</button>
    </footer>
  </form>
}

view SessionFields(edit draft: Draft<Details>) {
  <div class="card stack">
    <h2>"When and where"</h2>
    <div class="columns">
      <Field label="Title" value={edit @draft.plan.title} required/>
      <Field label="Pool" value={edit @draft.plan.pool} required/>
    </div>
    <div class="columns">
      <Field label="Date" type="date" value={edit @draft.plan.date} required/>
      <Field label="Start" type="time" value={edit @draft.plan.start} required/>
      <Field label="Minutes" type="number" value={edit @draft.plan.minutes} required/>
    </div>
    <ZoneField zone={edit @draft.zone}/>
  </div>
  <div class="card stack">
    <hgroup>
      <h2>"Limits"</h2>
      <p>"The gap is in seconds per 100 m, between a lane's fastest swimmer and its slowest."</p>
    </hgroup>
    <div class="columns">
      <Field label="Lanes" type="number" value={edit @draft.limits.lanes} required/>
      <Field label="Swimmers per lane" type="number" value={edit @draft.limits.per_lane} required/>
      <Field label="Widest pace gap" type="number" value={edit @draft.limits.gap} required/>
    </div>
  </div>
}

view ZoneField(edit zone: Draft<Text?>) {
  var search = ""
  live names = Server.planning.time_zones()
  live matches = @names?.filter(name => text_search.contains(name, @search.replace(" ", "_")))

  <div>
    <label>
      "Time zone"
      <combobox.SelectField
        value={edit @zone}
        options={@matches?.map(option_for)}
        saved={@zone.value().map(option_for)}
        on.search={@search = value}
        style.width="100%"
        required
      />
    </label>
  </div>
}

fn option_for(name: Text) -> combobox.Option { combobox.Option { value: name, label: name } }

view WorkoutFields(edit plan: Draft<Plan>) {
  live others =
    Workout.all.filter(workout => not @plan.offers.any(it => it.workout.value() == workout))

  <div class="card stack">
    <hgroup>
      <h2>"Workouts"</h2><p>"Each one that's chosen needs at least a lane of its own."</p>
    </hgroup>
    for i, offer in @plan.offers {
      workout = offer.workout.value() else continue
      <div class="offer-fields">
        <div>
          <label>
            "{workout.label} set"
            <textarea
              value={edit @plan.offers[i].main_set}
              placeholder="Such as 8 × 200, with 20 s rest"
            ></textarea>
          </label>
        </div>
        <button
          type="button"
          class="ghost icon"
          aria-label="Remove {workout.name}"
          disabled={@plan.offers.size == 1}
          on.click={_ = @plan.offers.remove(i)}
        >
          <Icon name={icons.x}/>
        </button>
      </div>
    }
    <div class="row">
      for workout in @others key workout {
        <button type="button" class="small" on.click={@plan.offers.add().set(Offer { workout })}>
          <Icon name={icons.plus}/>"Add {workout.name}"
        </button>
      }
    </div>
  </div>
}
