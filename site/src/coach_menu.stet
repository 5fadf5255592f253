// What a coach can do to a session that's still open.
import calls
import icons { Icon }
import widgets/dialog
import widgets/menus
import ../../share/entries { Entry }
import ../../src/board { Board }
import ../../src/people { Person }
import ../../src/planning

pub view CoachMenu(shown: Board) {
  live decision = calls.deciding_on(shown.slot)
  var is_taking_off = false

  action cancel() {
    skip if running

    detail = "Everyone on the sheet will be emailed. This can't be undone."
    if await dialog.confirm(
      "Cancel this session?",
      detail: detail,
      accept: "Yes, cancel it",
      decline: "Keep it",
      is_destructive: true,
    ) {
      await Server.planning.cancel(@decision.seen)
    }
  }

  <menus.Menu>
    view label() { "Manage" <Icon name={icons.chevron_down}/> }
    <menus.MenuLink href="/sessions/{shown.slot.id}/edit">"Edit the session"</menus.MenuLink>
    if not shown.lanes.is_empty() {
      <menus.MenuItem on.click={@is_taking_off = true}>"Take someone off"</menus.MenuItem>
    }
    <menus.MenuItem on.click={cancel()}>"Cancel the session"</menus.MenuItem>
  </menus.Menu>
  if @is_taking_off {
    <TakeOffDialog shown={shown} on.close={@is_taking_off = false}/>
  }
}

view TakeOffDialog(shown: Board, on.close) {
  live everyone = shown.lanes.flatten() + shown.waiting.map(waiter => waiter.entry)
  live club = Server.people.list()

  <dialog.Dialog aria-label="Take someone off the sheet" on.close={on.close()}>
    <form
      on.submit={
        await Server.planning.take_off(shown.slot.id, form)
        await on.close()
      }
    >
      <hgroup>
        <h2>"Take someone off the sheet"</h2>
        <p>"They'll lose their place, or their turn for one, and be told by email."</p>
      </hgroup>
      <label>
        "Swimmer"
        <select name="named" required>
          <option value="">"Choose someone"</option>
          if @club is some(club) {
            // By this key, someone who signs up afresh while the dialog is open has to be chosen
            // again.
            for entry in @everyone.sorted_by(it => it.name) key "{entry.sign_up_id()}" {
              <option value="{entry.sign_up_id()}">{describe(entry, shown, club)}</option>
            }
          }
        </select>
      </label>
      <footer>
        <button type="button" on.click={on.close()}>"Cancel"</button>
        <button class="danger">"Take off"</button>
      </footer>
    </form>
  </dialog.Dialog>
}

// Two members may share a name, but never an address.
fn describe(entry: Entry, shown: Board, club: [Person]) -> Text {
  place: Text = match shown.lanes.find_where(lane => lane.has(entry)) {
    some(index) => "lane {index + 1}"
    none => "waiting"
  }

  // Someone who has only just joined may not be in the list yet.
  person = club.first_where(it => it.id == entry.id) else return "{entry.name} ({place})"
  "{entry.name} ({place}, {person.email})"
}
