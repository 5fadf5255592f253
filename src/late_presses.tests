// In these scenes a press is held up, and arrives after steps that are taken on other devices.
import test_tabs { BrowserTab, css, in_row, role }
import server/scenarios { TestClient, checkpoint, wait }
import ./account { signed_in }
import ./board
import ./main { play }
import ./notices { openings }
import ./planning { posted, tuesday }
import ./sign_ups { entering, sheet_text, signed_up, withdraws, workouts_text }
import ./trials { swimmer_at }

with scenarios, test_tabs

// Posts one lane of two, which Ann (1:30) has. Bo (2:10) can't share it with her.
fn ann_has_the_lane() -> (Text, TestClient, TestClient) {
  id = posted(signed_in("admin"), tuesday(lanes: 1))
  (id, signed_up(id, "ann", 90), swimmer_at("bo", 130))
}

// Opens a screen on a device that then loses its signal, so that a press is held until `reconnect`.
fn without_signal(user: TestClient, address: Str) -> BrowserTab {
  tab = user.open_tab(address, browser: "phone")
  tab.set_network(:offline)
  tab
}

fn reconnect(tab: BrowserTab) {
  tab.set_network(:ok)
  wait(15s)
}

fn press_withdraw(tab: BrowserTab) {
  tab.click("Withdraw")
  tab.click("Yes, withdraw")
}

fn says_to_look_again(tab: BrowserTab) -> Bool { tab.screen().contains("look again") }

test "a late Withdraw leaves a place that the swimmer has signed up for since" {
  play(() => {
    (id, ann, bo) = ann_has_the_lane()
    (phone, since) = (without_signal(ann, "/sessions/{id}"), checkpoint())
    press_withdraw(phone)
    withdraws("ann", id)
    for swimmer in [copy ann, bo] { swimmer.send(entering(swimmer, id)) }
    reconnect(phone)
    expect sheet_text(ann, id) == "ann; bo" and openings(since).is_empty()
    expect says_to_look_again(phone) and phone.is_visible("You're in lane 1")
  })
}

test "a late Withdraw leaves a swimmer in the workout that she has switched to" {
  play(() => {
    (id, ann, bo) = ann_has_the_lane()
    (phone, since) = (without_signal(ann, "/sessions/{id}"), checkpoint())
    press_withdraw(phone)
    ann.send(entering(ann, id, workout: :speed))
    bo.send(entering(bo, id))
    reconnect(phone)
    expect workouts_text(ann, id) == "ann (speed); bo" and openings(since).is_empty()
    expect says_to_look_again(phone)
  })
}

// The coach presses "Take off" for Ann, on a device that has just lost its signal.
fn take_ann_off_late(id: Str) -> BrowserTab {
  tab = signed_in("admin").open_tab("/sessions/{id}", browser: "phone")
  tab.click("Manage")
  tab.click("Take someone off")
  tab.type("Swimmer", tab.texts(css("option")).first_where(it => it.contains("ann@")) else never)
  tab.set_network(:offline)
  tab.click("Take off")
  tab
}

test "a late Take off leaves a place that the swimmer has signed up for since" {
  play(() => {
    (id, ann, bo) = ann_has_the_lane()
    (phone, since) = (take_ann_off_late(id), checkpoint())
    withdraws("ann", id)
    for swimmer in [copy ann, bo] { swimmer.send(entering(swimmer, id)) }
    reconnect(phone)
    expect sheet_text(ann, id) == "ann; bo" and openings(since).is_empty()
    expect says_to_look_again(phone)
  })
}

test "a late Take off still reaches a swimmer who has only switched workout" {
  play(() => {
    (id, ann, bo) = ann_has_the_lane()
    (phone, since) = (take_ann_off_late(id), checkpoint())
    ann.send(entering(ann, id, workout: :speed))
    bo.send(entering(bo, id))
    reconnect(phone)
    expect sheet_text(ann, id) == "bo; " and not says_to_look_again(phone)
    expect openings(since) == [
      "ann: A coach has taken you off the sheet.",
      "bo: You have a place. Your workout is endurance.",
    ]
  })
}

test "a late edit passes over someone who has signed up afresh since she was named" {
  play(() => {
    coach = signed_in("admin")
    id = posted(coach, tuesday())
    (ann, _) = (signed_up(id, "ann", 90), signed_up(id, "bo", 130))
    (phone, since) = (coach.open_tab("/sessions/{id}/edit", browser: "phone"), checkpoint())
    phone.type("Lanes", "1")
    phone.click(in_row("ann@example.com", role(:checkbox)))
    phone.set_network(:offline)
    phone.click("Save")
    withdraws("ann", id)
    ann.send(entering(ann, id))
    reconnect(phone)
    expect sheet_text(ann, id) == "ann | bo; " and openings(since).is_empty()
    expect ann.send(Server.board.show(id)).limits.lanes == 2
    expect phone.screen().contains("wouldn't all fit")
  })
}
