// The coach's panel that says who else could swim with one more lane, and who would move up.
import calls
import widgets/dialog
import ../../share/entries { Entry }
import ../../share/swimming { stopwatch }
import ../../src/more_room { Preview }
import ./pool { Pool }
import ./session_parts { WorkoutBadge }

pub view OneMoreLane(id: Text) {
  live answer = Server.more_room.preview(id)

  if @answer is some(some(preview)) { <Offer preview={preview}/> }
}

view Offer(preview: Preview) {
  live decision = calls.deciding_on(preview.proposal)
  var is_open = false

  <div class="card stack one-more-lane">
    <hgroup>
      <h2>"With one more lane"</h2>
      <p>
        if preview.admitted.is_empty() {
          "Nobody is waiting."
        } else {
          "{preview.admitted.size} more could swim."
        }
      </p>
    </hgroup>
    <Swimmers entries={preview.admitted} class="admitted"/>
    if not preview.moved_up.is_empty() {
      <p class="muted">"{preview.moved_up.size} would move up to their first choice."</p>
    }
    <Swimmers entries={preview.moved_up} class="moved-up"/>
    <button on.click={@is_open = true}>"See the lanes"</button>
  </div>
  if @is_open {
    <dialog.Dialog
      class="pool-preview"
      aria-label="The pool with one more lane"
      on.close={@is_open = false}
    >
      <form
        on.submit={
          await Server.more_room.add_lane(@decision.seen)
          @is_open = false
        }
      >
        <hgroup>
          <h2>"The pool with {preview.proposal.limits.lanes} lanes"</h2>
          <p>"Those in yellow would {changes(preview)}."</p>
        </hgroup>
        <Pool
          lanes={preview.lanes}
          limits={preview.proposal.limits}
          marked={preview.admitted.map(it => it.id) + preview.moved_up.map(it => it.id)}
        />
        <footer>
          <button type="button" on.click={@is_open = false}>"Not now"</button>
          <button class="primary">"Add the lane"</button>
        </footer>
      </form>
    </dialog.Dialog>
  }
}

view Swimmers(entries: List<Entry>, ...ul) {
  if entries.is_empty() { return }

  <ul class="list" ...>
    for entry in entries {
      <li>
        <div class="name">{entry.name}</div>
        <WorkoutBadge workout={entry.workout}/>
        <span class="number">{stopwatch(entry.pace)}</span>
      </li>
    }
  </ul>
}

fn changes(preview: Preview) -> Str {
  if preview.moved_up.is_empty() { return "come off the waiting list" }
  if preview.admitted.is_empty() { return "move up to their first choice" }
  "come off the waiting list, or move up to their first choice"
}
