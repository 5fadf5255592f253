import test_tabs { css, open_tab }
import server/scenarios { anonymous, becomes_true, checkpoint, wait }
import ./account
import ./main { play }
import ./people
import ./planning
import ./reset
import ./schedule
import ./helpers/club {
  disables, id_of, invited, join_by_form, joined, log_pace, mailed_code, signed_in, swimmer_at,
}
import ./helpers/sessions { cancels, posted, tuesday }
import ./helpers/sheets { entering, sheet_text, signed_up }

test "an admin invites someone as a coach, demotes them, and disables them"
    with scenarios, test_tabs {
  play(() => {
    (office, since) = (signed_in("admin").open_tab("/"), checkpoint())
    office.click("People")
    office.click("Invite someone")
    office.type("Their name", "ann")
    office.type("Their email", "ann@example.com")
    office.type("Their role", "Coach")
    office.click("Invite")
    anonymous().send(Server.reset.set_password(mailed_code("ann", since), "a-password"))

    ann = signed_in("ann")
    expect ann.send(Server.people.list()).size == 2
    office.click("Manage ann@example.com")
    office.click("Make swimmer")
    expect ann.send(Server.people.list()) fails e and e.kind is :forbidden
    office.click("Manage ann@example.com")
    office.click("Disable")
    office.click("Yes, disable")
    expect ann.send(Server.people.list()) fails e and e.kind is :signed_out
  })
}

test "a coach can't give a role, or change their equals or an admin" with scenarios {
  play(() => {
    ((ann, _), _) = (invited("ann", :coach), invited("bo", :coach))
    inviting = Server.people.invite("cy", "cy@example.com", :coach)
    expect ann.send(inviting) fails e and e.kind is :forbidden
    for person in ann.send(Server.people.list()) {
      expect ann.send(Server.people.set_disabled(person.id, true)) fails e and e.kind is :forbidden
    }
  })
}

test "an admin can disable another, even the first, but not themselves" with scenarios {
  play(() => {
    ((ann, ann_id), first) = (invited("ann", :admin), signed_in("admin"))
    disables(ann, "admin")
    expect first.send(Server.people.list()) fails e and e.kind is :signed_out
    expect ann.send(Server.people.set_disabled(ann_id, true)) fails e and e.kind is :forbidden
  })
}

test "a newcomer sees the club once a coach has let them in" with scenarios, test_tabs {
  play(() => {
    (tab, office) = (open_tab("/"), invited("cy", :coach).0.open_tab("/people"))
    join_by_form(tab, "ann")
    expect tab.is_visible("You're nearly in")
    expect becomes_true(15s, () => office.is_visible("1 new"))
    office.click("Let ann@example.com in")
    expect not office.is_visible("1 new")
    expect becomes_true(15s, () => tab.is_visible("Your menu"))
  })
}

test "only a coach can let someone in, and doing so late demotes nobody" with scenarios {
  play(() => {
    (admin, ann, (bo, _), (_, cy_id)) =
      (signed_in("admin"), joined("ann"), invited("bo"), invited("cy", :coach))
    letting_in = Server.people.let_in(id_of(admin, "ann"))
    for caller in [ann, bo] {
      expect caller.send(letting_in) fails e and e.kind is :forbidden
    }

    admin.send(Server.people.let_in(cy_id))
    expect signed_in("cy").send(Server.account.me()).is_coach
  })
}

test "a disabled swimmer's place goes to someone who is waiting" with scenarios {
  play(() => {
    admin = signed_in("admin")
    id = posted(admin, tuesday(lanes: 1))
    _ = (signed_up(id, "ann", 100), signed_up(id, "bo", 130))
    disables(admin, "ann")
    expect sheet_text(admin, id) == "bo; "
  })
}

test "disabling someone takes them off every open sheet, and no other" with scenarios {
  play(() => {
    (admin, ann) = (signed_in("admin"), swimmer_at("ann", 100))
    _ = admin.send(Server.planning.post(tuesday(), 4))
    ids = admin.send(Server.schedule.upcoming()).map(it => it.id)
    for id in ids { ann.send(entering(ann, id)) }
    cancels(admin, ids[1])
    wait(34h + 10m)  // The first is now being swum.
    disables(admin, "ann")
    expect ids.map(id => sheet_text(admin, id)) == ["ann; ", "ann; ", "; ", "; "]
  })
}

test "a coach turns a newcomer away, enables them again, and withdraws an invitation"
    with scenarios, test_tabs {
  play(() => {
    ((coach, _), mal) = (invited("cy", :coach), joined("mal"))
    coach.send(Server.people.invite("di", "di@example.com", :swimmer))
    office = coach.open_tab("/people")
    office.click("Turn mal@example.com away")
    expect mal.send(Server.account.my_name()) fails e and e.kind is :signed_out
    expect not office.is_visible("Asking to join")
    expect office.texts(css("td .badge")) == ["Invited", "Disabled"]
    office.click("Manage mal@example.com")
    office.click("Enable")
    expect office.is_visible("Asking to join")
    expect signed_in("mal").send(Server.account.is_newcomer())

    office.click("Manage di@example.com")
    office.click("Withdraw the invitation")
    expect not coach.send(Server.people.list()).any(it => it.name == "di")
  })
}

test "a coach is only offered what they may do, and is asked before disabling someone"
    with scenarios, test_tabs {
  play(() => {
    ((coach, _), (ann, _)) = (invited("cy", :coach), invited("ann"))
    office = coach.open_tab("/people")
    expect not office.is_visible("Manage admin@example.com")
      and not office.is_visible("Manage cy@example.com")
    office.click("Manage ann@example.com")
    expect not office.is_visible("Make coach")
    office.click("Disable")
    office.click("Cancel")
    expect ann.send(Server.account.me()).name == "ann"
    office.click("Invite someone")
    expect office.count(css("select[name=role] option")) == 1
  })
}

test "an admin makes a swimmer a coach" with scenarios, test_tabs {
  play(() => {
    (ann, _) = invited("ann")
    office = signed_in("admin").open_tab("/people")
    office.click("Manage ann@example.com")
    office.click("Make coach")
    me = ann.send(Server.account.me())
    expect me.is_coach and not me.is_admin
  })
}

test "turning someone away is refused once another coach has let them in"
    with scenarios, test_tabs {
  play(() => {
    (admin, ann) = (signed_in("admin"), joined("ann"))
    id = posted(admin, tuesday())
    office = invited("cy", :coach).0.open_tab("/people")
    office.set_network(:late_request(5s))
    office.click("Turn ann@example.com away")
    admin.send(Server.people.let_in(id_of(admin, "ann")))
    log_pace(ann, 100)
    ann.send(entering(ann, id))
    wait(20s)
    expect sheet_text(admin, id) == "ann; "
    expect office.screen().contains("They've just been let in.")
  })
}

type Outsider = asking | turned_away | invited

// Disabling is the only decision here that may cost someone a place, and it asks first.
test "no button that's pressed for an outsider shuts out the member that they've since become"
    with scenarios, test_tabs {
  play(() => {
    (admin, since) = (signed_in("admin"), checkpoint())
    id = posted(admin, tuesday())
    outsider = each(Outsider.asking, Outsider.turned_away, Outsider.invited)
    if outsider is :invited {
      admin.send(Server.people.invite("ann", "ann@example.com", :swimmer))
    } else {
      _ = joined("ann")
    }

    ann_id = id_of(admin, "ann")
    if outsider is :turned_away { admin.send(Server.people.set_disabled(ann_id, true)) }

    // This finds the buttons on the screen, so it covers any that are added.
    office = admin.open_tab("/people")
    is_in_menu = outsider is not :asking or each(false, true)
    if is_in_menu { office.click("Manage ann@example.com") }
    buttons: Literal = if is_in_menu { "[role=menuitem]" } else { ".list button" }
    labels = office.texts(css(buttons))
    label = labels[each(0..labels.size)]
    office.set_network(:late_request(10s), optional: label == "Disable")
    office.click(css(buttons, text: label))
    expect office.is_visible("Yes, disable") == (label == "Disable")

    if outsider is :invited {
      anonymous().send(Server.reset.set_password(mailed_code("ann", since), "a-password"))
    }

    admin.send(Server.people.set_disabled(ann_id, false))
    admin.send(Server.people.let_in(ann_id))
    ann = signed_in("ann")
    log_pace(ann, 100)
    ann.send(entering(ann, id))
    wait(30s)
    expect sheet_text(admin, id) == "ann; " and ann.send(Server.account.me()).name == "ann"
  })
}
