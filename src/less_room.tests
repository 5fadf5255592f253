import test_tabs { BrowserTab, css, in_row, role }
import server/scenarios { becomes_true, checkpoint, wait }
import ./board
import ./main { play }
import ./helpers/club { invited, log_pace, signed_in }
import ./helpers/mailbag { mail_after }
import ./helpers/sessions { posted, tuesday }
import ./helpers/sheets { entering, full_session, sheet_text, signed_up, withdraws }

with scenarios, test_tabs

fn tick(tab: BrowserTab, name: Str) { tab.click(in_row("{name}@example.com", role(:checkbox))) }
fn verdict(tab: BrowserTab) -> Text { tab.texts(css(".coming-off .alert")).join("") }
fn rows(tab: BrowserTab) -> List<Text> { tab.texts(css(".coming-off tbody tr")) }

test "a coach names who comes off, and sees whether the rest would fit before saving" {
  play(() => {
    coach = signed_in("admin")
    (id, since) = (full_session(coach), checkpoint())
    tab = coach.open_tab("/sessions/{id}/edit")
    expect not tab.is_visible("Who comes off?")
    tab.type("Lanes", "1")
    expect rows(tab) == [
      "ann 1 1:30 ann@example.com",
      "bo 1 1:32 bo@example.com",
      "cy 2 1:50 cy@example.com",
      "di 2 1:52 di@example.com",
    ]

    expect verdict(tab) == "0 chosen. The rest wouldn't fit."
    tick(tab, "cy")
    expect verdict(tab) == "1 chosen. The rest wouldn't fit."
    tab.click("Save")
    expect tab.screen().contains("wouldn't all fit")
    expect sheet_text(coach, id) == "ann bo | cy di; ed flo" and mail_after(30s, since).is_empty()

    tick(tab, "di")
    expect verdict(tab) == "2 chosen. The rest would fit."
    tab.click("Save")
    expect tab.texts(css(".swimmer b")) == ["ann", "bo"]
    expect tab.texts(css(".waiting .name")) == ["ed", "flo"]
    expect mail_after(30s, since).openings()
      == ["cy: A coach has taken you off the sheet.", "di: A coach has taken you off the sheet."]
  })
}

test "the list follows the sheet, and someone who has just got in isn't chosen" {
  play(() => {
    coach = signed_in("admin")
    id = full_session(coach)
    tab = coach.open_tab("/sessions/{id}/edit")
    tab.type("Lanes", "1")
    tick(tab, "cy")
    tick(tab, "di")
    withdraws("di", id)
    expect becomes_true(15s, () => verdict(tab) == "1 chosen. The rest wouldn't fit.")
    wait(1s)
    tab.click("Save")
    expect tab.screen().contains("wouldn't all fit")
    expect sheet_text(coach, id) == "ann bo | cy ed; flo"
    tick(tab, "ed")
    tab.click("Save")
    expect sheet_text(coach, id) == "ann bo; flo"
  })
}

test "a choice is dropped if the coach goes on to limits that everyone fits" {
  play(() => {
    coach = signed_in("admin")
    id = full_session(coach)
    tab = coach.open_tab("/sessions/{id}/edit")
    tab.type("Lanes", "1")
    tick(tab, "cy")
    tab.type("Widest pace gap", "30")
    expect verdict(tab) == "1 chosen. The rest wouldn't fit."
    tab.type("Swimmers per lane", "4")
    expect not tab.is_visible("Who comes off?")
    tab.click("Save")
    expect sheet_text(coach, id) == "ann bo cy di; ed flo"
  })
}

test "nobody is chosen when the form is opened again" {
  is_reloaded = each(true, false)
  play(() => {
    coach = signed_in("admin")
    id = full_session(coach)
    tab = coach.open_tab("/sessions/{id}/edit")
    tab.type("Lanes", "1")
    tick(tab, "cy")
    if is_reloaded {
      tab.reload()
    } else {
      tab.click("Cancel")
      tab.click("Manage")
      tab.click("Edit the session")
    }

    tab.type("Lanes", "1")
    expect verdict(tab) == "0 chosen. The rest wouldn't fit."
  })
}

test "a lane is given up once, whatever the network does" {
  play(() => {
    coach = signed_in("admin")
    (id, since) = (full_session(coach), checkpoint())
    tab = coach.open_tab("/sessions/{id}/edit")
    tab.type("Lanes", "1")
    for name in ["ann", "bo", "di"] { tick(tab, name) }
    tab.set_network(each(:lost_request(1), :lost_reply(1), :repeat(5s)))
    tab.click("Save")
    expect mail_after(30s, since).letters.size == 4 and sheet_text(coach, id) == "cy ed; flo"
    expect tab.address() == "/sessions/{id}"
  })
}

test "of two swimmers with one name and pace, only the one who is chosen comes off" {
  chosen = each(0..2)
  play(() => {
    coach = signed_in("admin")
    id = posted(coach, tuesday())
    sams = List.filled_by(2, i => invited("sam{i}", shown_as: "Sam Lee").0)
    for sam in sams {
      log_pace(sam, 100)
      sam.send(entering(sam, id))
    }

    tab = coach.open_tab("/sessions/{id}/edit")
    tab.type("Lanes", "1")
    tab.type("Swimmers per lane", "1")
    tick(tab, "sam{chosen}")
    tab.click("Save")
    for i, sam in sams {
      expect (sam.send(Server.board.show(id)).standing is :absent) == (i == chosen)
    }
  })
}

test "everyone in the largest pool is listed, and sorting them saves nothing" {
  set_time_limit(2m)
  play(() => {
    id = posted(signed_in("admin"), tuesday(lanes: 10, per_lane: 12, gap: 60))
    for i in 0..120 { _ = signed_up(id, "s{i}", 60 + i) }
    tab = signed_in("admin").open_tab("/sessions/{id}/edit")
    tab.type("Lanes", "9")
    expect rows(tab).size == 120
    for i in 108..120 { tick(tab, "s{i}") }
    tab.click("Name")
    expect verdict(tab) == "12 chosen. The rest would fit."
    tab.click("Save")
    expect tab.texts(css(".swimmer b")) == List.filled_by(108, i => "s{i}")
  })
}
