// In these scenes a press is held up, and arrives after steps that are taken on other devices.
import test_server { NetworkMode }
import test_tabs { BrowserTab, css, in_row, role }
import server/scenarios { TestClient, checkpoint, wait }
import ../share/swimming { Workout }
import ./board { Board }
import ./main { play }
import ./new_pace
import ./helpers/club { log_pace, signed_in, swimmer_at }
import ./helpers/mailbag { mail_after }
import ./helpers/sessions { changes_pool, posted, three_workouts, tuesday }
import ./helpers/sheets { entering, sheet_text, signed_up, takes_off, withdraws, workouts_text }

with scenarios, test_tabs

// Posts one lane of two, which Ann (1:30) has. Bo (2:10) can't share it with her.
fn ann_has_the_lane() -> (Text, TestClient, TestClient) {
  id = posted(signed_in("admin"), tuesday(lanes: 1))
  (id, signed_up(id, "ann", 90), swimmer_at("bo", 130))
}

// Opens a screen on a device that then loses its signal, so that a press is held until `reconnect`.
fn without_signal(user: TestClient, address: Str) -> BrowserTab {
  tab = user.open_tab(address, browser: "phone")
  tab.set_network(:offline)
  tab
}

fn reconnect(tab: BrowserTab) {
  tab.set_network(:ok)
  wait(15s)
}

fn press_withdraw(tab: BrowserTab) {
  tab.click("Withdraw")
  tab.click("Yes, withdraw")
}

fn says_to_look_again(tab: BrowserTab) -> Bool { tab.screen().contains("look again") }

test "a late Withdraw leaves a place that the swimmer has signed up for since" {
  play(() => {
    (id, ann, bo) = ann_has_the_lane()
    (phone, since) = (without_signal(ann, "/sessions/{id}"), checkpoint())
    press_withdraw(phone)
    withdraws("ann", id)
    for swimmer in [copy ann, bo] { swimmer.send(entering(swimmer, id)) }
    reconnect(phone)
    expect sheet_text(ann, id) == "ann; bo" and mail_after(1m, since).is_empty()
    expect says_to_look_again(phone) and phone.is_visible("You're in lane 1")
  })
}

test "a late Withdraw leaves a swimmer in the workout that she has switched to" {
  play(() => {
    (id, ann, bo) = ann_has_the_lane()
    (phone, since) = (without_signal(ann, "/sessions/{id}"), checkpoint())
    press_withdraw(phone)
    ann.send(entering(ann, id, workout: :speed))
    bo.send(entering(bo, id))
    reconnect(phone)
    expect workouts_text(ann, id) == "ann (speed); bo" and mail_after(1m, since).is_empty()
    expect says_to_look_again(phone)
  })
}

// The coach presses "Take off" for Ann, on a device that has just lost its signal.
fn take_ann_off_late(id: Str) -> BrowserTab {
  tab = signed_in("admin").open_tab("/sessions/{id}", browser: "phone")
  tab.click("Manage")
  tab.click("Take someone off")
  tab.type("Swimmer", tab.texts(css("option")).first_where(it => it.contains("ann@")) else never)
  tab.set_network(:offline)
  tab.click("Take off")
  tab
}

test "a late Take off leaves a place that the swimmer has signed up for since" {
  play(() => {
    (id, ann, bo) = ann_has_the_lane()
    (phone, since) = (take_ann_off_late(id), checkpoint())
    withdraws("ann", id)
    for swimmer in [copy ann, bo] { swimmer.send(entering(swimmer, id)) }
    reconnect(phone)
    expect sheet_text(ann, id) == "ann; bo" and mail_after(1m, since).is_empty()
    expect says_to_look_again(phone)
  })
}

test "a late Take off still reaches a swimmer who has only switched workout" {
  play(() => {
    (id, ann, bo) = ann_has_the_lane()
    (phone, since) = (take_ann_off_late(id), checkpoint())
    ann.send(entering(ann, id, workout: :speed))
    bo.send(entering(bo, id))
    reconnect(phone)
    expect sheet_text(ann, id) == "bo; " and not says_to_look_again(phone)
    expect mail_after(1m, since).openings() == [
      "ann: A coach has taken you off the sheet.",
      "bo: You have a place. Your workout is endurance.",
    ]
  })
}

// The coach saves one lane and names Ann, on a device that has just lost its signal.
fn name_ann_late(id: Str) -> BrowserTab {
  tab = signed_in("admin").open_tab("/sessions/{id}/edit", browser: "phone")
  tab.type("Lanes", "1")
  tab.click(in_row("ann@example.com", role(:checkbox)))
  tab.set_network(:offline)
  tab.click("Save")
  tab
}

test "a late edit passes over someone who has signed up afresh since she was named" {
  play(() => {
    id = posted(signed_in("admin"), tuesday())
    (ann, _) = (signed_up(id, "ann", 90), signed_up(id, "bo", 130))
    (phone, since) = (name_ann_late(id), checkpoint())
    withdraws("ann", id)
    ann.send(entering(ann, id))
    reconnect(phone)
    expect sheet_text(ann, id) == "ann | bo; " and mail_after(1m, since).is_empty()
    expect ann.send(Server.board.show(id)).limits.lanes == 2
    expect phone.screen().contains("wouldn't all fit")
  })
}

// Ann has logged 6:24, and presses the session's own button.
fn use_new_pace_late(ann: TestClient, id: Str) -> BrowserTab {
  log_pace(ann, 96)
  phone = without_signal(ann, "/sessions/{id}")
  phone.click("Use my new pace")
  phone
}

test "a late Use my new pace doesn't sign up a swimmer who has left the sheet" {
  is_taken_off = each(true, false)
  play(() => {
    (id, ann, bo) = ann_has_the_lane()
    phone = use_new_pace_late(ann, id)
    if is_taken_off { takes_off(signed_in("admin"), id, "ann") } else { withdraws("ann", id) }
    reconnect(phone)
    bo.send(entering(bo, id))
    expect sheet_text(ann, id) == "bo; " and says_to_look_again(phone)
  })
}

test "a late Use my new pace leaves the choices that have been saved since" {
  play(() => {
    (id, ann, _) = ann_has_the_lane()
    phone = use_new_pace_late(ann, id)
    ann.send(entering(ann, id, workout: :speed, second: :endurance))
    reconnect(phone)
    entry = ann.send(Server.board.show(id)).my_entry else never
    expect entry.workout is :speed and entry.other == some(:second(:endurance)) and entry.pace == 96
    expect says_to_look_again(phone) and phone.texts(css(".my-place button")) == ["Withdraw"]
  })
}

test "a late Switch doesn't sign up a swimmer who has withdrawn" {
  play(() => {
    (id, ann, _) = ann_has_the_lane()
    phone = without_signal(ann, "/sessions/{id}")
    phone.click("Speed Lane 1")
    phone.click("Switch to speed")
    withdraws("ann", id)
    reconnect(phone)
    expect sheet_text(ann, id) == "; " and says_to_look_again(phone)
  })
}

test "a late Sign up leaves a swimmer in the workout that she has signed up for since" {
  play(() => {
    (id, ann) = (posted(signed_in("admin"), tuesday(lanes: 1)), swimmer_at("ann", 90))
    phone = without_signal(ann, "/sessions/{id}")
    phone.click("Sign up")
    ann.send(entering(ann, id, workout: :speed))
    reconnect(phone)
    expect workouts_text(ann, id) == "ann (speed); " and says_to_look_again(phone)
  })
}

test "getting a place doesn't make a press out of date" {
  is_withdrawal = each(true, false)
  play(() => {
    id = posted(signed_in("admin"), tuesday(lanes: 1))
    (_, ann) = (signed_up(id, "bo", 130), signed_up(id, "ann", 90))
    log_pace(ann, 96)
    phone = without_signal(ann, "/sessions/{id}")
    if is_withdrawal { press_withdraw(phone) } else { phone.click("Use my new pace") }
    withdraws("bo", id)
    expect sheet_text(ann, id) == "ann; "
    reconnect(phone)
    expect phone.texts(css(".swimmer")).join("")
      == if is_withdrawal { "" } else { "ann 1:36 · you" }
    expect phone.is_visible("You're in lane 1") != is_withdrawal and not says_to_look_again(phone)
  })
}

test "once the session has moved, a late Withdraw goes through, and a late Sign up doesn't" {
  play(() => {
    coach = signed_in("admin")
    id = posted(coach, tuesday())
    ann = without_signal(signed_up(id, "ann", 90), "/sessions/{id}")
    bo = swimmer_at("bo", 92).open_tab("/sessions/{id}", browser: "bo's phone")
    bo.set_network(:offline)
    press_withdraw(ann)
    bo.click("Sign up")
    changes_pool(coach, id)
    expect sheet_text(coach, id) == "ann; "
    for phone in [ann, copy bo] { phone.set_network(:ok) }
    wait(15s)
    expect sheet_text(coach, id) == "; "
    expect bo.is_visible(
      "The coach has moved this session. Check its time and pool, and try again."
    )

    bo.click("Sign up")
    expect sheet_text(coach, id) == "bo; " and bo.is_visible("You're in lane 1")
  })
}

// ## Whatever happens in between

// What Ann has when the press is made.
type Start = first_choice | second_choice | waiting

type Step =
  | withdraw
  | take_off
  | sign_up  // with the choices that she began with, if she's off the sheet
  | switch   // from speed to technique, or back
  | log_trial
  | use_new_pace_for_all
  | bo_withdraws
  | bo_signs_up

type Steps = List<Step> where it.size <= 5

// The story of Ann's sign-up since the press, which is told by the steps and not by the server.
data Story {
  id: Text,
  ann: TestClient,
  bo: TestClient,
  second: Workout?,
  latest_pace: Int = 96,
  is_on_sheet: Bool = true,
  has_ended: Bool = false,
  has_changed: Bool = false,
}

// There are two lanes. Ann wants speed, Bo can share with nobody, and Cy could share endurance with
// her. She has logged a new trial since she signed up.
fn Story.new(start: Start) -> Story {
  id = posted(signed_in("admin"), three_workouts())
  (ann, bo, cy) = (swimmer_at("ann", 90), signed_up(id, "bo", 130), swimmer_at("cy", 95))
  second: Workout? = if start is :second_choice { :endurance } else { none }
  if start is not :first_choice { cy.send(entering(cy, id)) }
  ann.send(entering(ann, id, workout: :speed, second: second))
  if start is :first_choice { cy.send(entering(cy, id)) }
  log_pace(ann, 96)
  Story { id, ann, bo, second }
}

fn Story.board(self) -> Board { @ann.send(Server.board.show(@id)) }

fn Story.apply(edit self, step: Step) {
  match step {
    :withdraw | :take_off => {
      if step is :withdraw {
        withdraws("ann", @id)
      } else {
        takes_off(signed_in("admin"), @id, "ann")
      }

      (@is_on_sheet, @has_ended) = (false, true)
    }
    :sign_up => if not @is_on_sheet {
      @ann.send(entering(@ann, @id, workout: :speed, second: @second))
      @is_on_sheet = true
    }
    :switch => if @board().my_entry is some(entry) {
      workout: Workout = if entry.wishes().first is :speed { :technique } else { :speed }
      @ann.send(entering(@ann, @id, workout: workout, second: @second))
      @has_changed = true
    }
    :log_trial => {
      @latest_pace += 1
      log_pace(@ann, @latest_pace)
    }
    :use_new_pace_for_all => {
      listed = @ann.send(Server.new_pace.at_another_pace())
      _ = @ann.send(Server.new_pace.use_for_all(Map.of(listed, it => (it.session_id, it.id))))
      if not listed.is_empty() { @has_changed = true }
    }
    :bo_withdraws => withdraws("bo", @id)
    :bo_signs_up => @bo.send(entering(@bo, @id))
  }
}

// Takes the steps and then lets the press arrive. Returns whether it changed the sheet or sent
// mail.
fn Story.is_reached(edit self, phone: BrowserTab, steps: [Step]) -> Bool {
  for step in steps { @apply(step) }
  wait(2s)
  (before, since) = (@board(), checkpoint())
  reconnect(phone)
  @board() != before or not mail_after(1m, since).is_empty()
}

test "a Withdraw takes off just the sign-up that was shown, as it was shown" (
  start: Start,
  steps: Steps,
) {
  play(() => {
    var story = Story(start)
    phone = without_signal(story.ann, "/sessions/{story.id}")
    press_withdraw(phone)
    is_reached = story.is_reached(phone, steps)
    is_as_shown = not story.has_ended and not story.has_changed
    is_spared = story.is_on_sheet and not is_as_shown
    expect is_reached == is_as_shown
    expect (story.board().my_entry is not none) == is_spared
    expect says_to_look_again(phone) == is_spared
  })
}

test "a Take off takes off just the sign-up that was shown, even if it has changed" (
  start: Start,
  steps: Steps,
) {
  play(() => {
    var story = Story(start)
    phone = take_ann_off_late(story.id)
    is_reached = story.is_reached(phone, steps)
    is_spared = story.is_on_sheet and story.has_ended
    expect is_reached == not story.has_ended
    expect (story.board().my_entry is not none) == is_spared
    expect says_to_look_again(phone) == is_spared
  })
}

test "an edit takes off just the sign-up that was named, even if it has changed" (steps: Steps) {
  play(() => {
    var story = Story(:first_choice)
    phone = name_ann_late(story.id)
    _ = story.is_reached(phone, steps)
    expect (story.board().my_entry is not none) == (story.is_on_sheet and story.has_ended)
  })
}

test "a change reaches just the sign-up that was shown, as it was shown" (
  start: Start,
  is_switch: Bool,
  steps: Steps,
) {
  play(() => {
    var story = Story(start)
    phone = without_signal(story.ann, "/sessions/{story.id}")
    if is_switch { phone.click(css("input[value=technique]")) }
    phone.click(css(".my-place button.primary"))
    is_reached = story.is_reached(phone, steps)
    is_as_shown = not story.has_ended and not story.has_changed
    expect is_reached == is_as_shown and says_to_look_again(phone) != is_as_shown
    expect not is_as_shown or story.board().my_entry?.pace == story.latest_pace
  })
}

test "a Sign up signs up a swimmer just if it finds her off the sheet" (
  start: Start,
  steps: Steps,
) {
  play(() => {
    var story = Story(start)
    story.apply(:withdraw)
    phone = without_signal(story.ann, "/sessions/{story.id}")
    phone.click(css(".my-place button.primary"))
    is_reached = story.is_reached(phone, steps)
    expect is_reached != story.is_on_sheet and says_to_look_again(phone) == story.is_on_sheet
    expect story.board().my_entry is not none
  })
}

test "a new pace for all reaches just the sign-up that was listed, even if it has changed" (
  start: Start,
  steps: Steps,
) {
  play(() => {
    var story = Story(start)
    phone = without_signal(story.ann, "/pace")
    phone.click("Use my new pace for all")

    // After one more trial, any sign-up that she has is at another pace.
    is_reached = story.is_reached(phone, steps + [:log_trial])
    expect is_reached != story.has_ended
  })
}

// ## One tab

test "a swimmer who takes up a new pace and then withdraws ends off the sheet, however slowly" {
  network = each(NetworkMode.offline, :late_request(5s), :late_reply(5s), :lost_reply(2))
  is_confirmed_at_once = each(true, false)
  play(() => {
    (id, ann, _) = ann_has_the_lane()
    log_pace(ann, 96)
    tab = ann.open_tab("/sessions/{id}")
    tab.set_network(network)
    tab.click("Use my new pace")
    tab.click("Withdraw")
    expect tab.texts(css(".swimmer")) == ["ann 1:30 · you"]
    if not is_confirmed_at_once { reconnect(tab) }
    tab.click("Yes, withdraw")
    reconnect(tab)
    expect sheet_text(ann, id) == "; " and not says_to_look_again(tab)
  })
}

test "a Withdraw that's waiting behind a change is still sent if the swimmer moves on" {
  play(() => {
    (id, ann, _) = ann_has_the_lane()
    log_pace(ann, 96)
    tab = ann.open_tab("/")
    tab.click("Tuesday squad")
    tab.set_network(:offline)
    tab.click("Use my new pace")
    press_withdraw(tab)
    match each(0..3) {
      0 => tab.back()
      1 => tab.click("My pace")
      else => {
        tab.click("Your menu")
        tab.click("Your account")
      }
    }

    reconnect(tab)
    expect sheet_text(ann, id) == "; " and not says_to_look_again(tab)
  })
}

test "a Withdraw that's confirmed after the sign-up has changed behind its dialog is refused" {
  play(() => {
    (id, ann, _) = ann_has_the_lane()
    tab = ann.open_tab("/sessions/{id}")
    tab.click("Withdraw")
    ann.send(entering(ann, id, workout: :speed))
    wait(5s)
    tab.click("Yes, withdraw")
    expect workouts_text(ann, id) == "ann (speed); " and says_to_look_again(tab)
    press_withdraw(tab)
    expect sheet_text(ann, id) == "; "
  })
}

test "a coach has to choose someone again who signs up afresh before the press" {
  play(() => {
    coach = signed_in("admin")
    id = posted(coach, tuesday())
    (ann, _) = (signed_up(id, "ann", 90), signed_up(id, "bo", 130))
    (tab, editor) = (coach.open_tab("/sessions/{id}"), coach.open_tab("/sessions/{id}/edit"))
    tab.click("Manage")
    tab.click("Take someone off")
    tab.type("Swimmer", "ann (lane 1, ann@example.com)")
    editor.type("Lanes", "1")
    editor.click(in_row("ann@example.com", role(:checkbox)))
    tab.set_network(:offline)  // so that neither tab sees her leave
    withdraws("ann", id)
    ann.send(entering(ann, id))
    reconnect(tab)
    expect tab.value("Swimmer") == "" and editor.screen().contains("0 chosen.")
  })
}

test "a swimmer can't ask to change a sign-up that she's withdrawing" {
  play(() => {
    (id, ann, _) = ann_has_the_lane()
    log_pace(ann, 96)
    tab = without_signal(ann, "/sessions/{id}")
    press_withdraw(tab)
    expect tab.is_disabled("Use my new pace")
    reconnect(tab)
    tab.click("Sign up")
    expect tab.texts(css(".swimmer")) == ["ann 1:36 · you"]
  })
}
