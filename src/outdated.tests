import test_tabs { css }
import server/scenarios { becomes_true, wait }
import ./board
import ./main { play }
import ./outdated
import ./helpers/club { deletes_latest, log_pace, signed_in }
import ./helpers/sessions { cancels, posted, tuesday }
import ./helpers/sheets { entering, sheet_text, signed_up }

with scenarios, test_tabs

test "a coach sees that a swimmer's trial has gone, and then their new pace, and nobody else does" {
  play(() => {
    coach = signed_in("admin")
    id = posted(coach, tuesday(lanes: 1))
    (ann, bo) = (signed_up(id, "ann", 70), signed_up(id, "bo", 72))
    (office, sent) = (coach.open_tab("/sessions/{id}"), bo.send(Server.board.show(id)))
    expect office.texts(css(".swimmer")) == ["ann 1:10", "bo 1:12"]

    deletes_latest(ann)
    expect becomes_true(
      15s,
      () => office.texts(css(".swimmer")) == ["ann 1:10 No trial", "bo 1:12"],
    )
    expect bo.send(Server.board.show(id)) == sent

    log_pace(ann, 130)
    expect becomes_true(15s, () => {
      office.texts(css(".swimmer")) == ["ann 1:10 Latest pace 2:10", "bo 1:12"]
    })

    expect bo.send(Server.board.show(id)) == sent and sheet_text(bo, id) == "ann bo; "
    for swimmer in [ann, bo] {
      expect swimmer.open_tab("/sessions/{id}").count(css(".outdated")) == 0
      expect swimmer.send(Server.outdated.entries(id)) fails e and e.kind is :forbidden
    }
  })
}

test "those who wait are marked too, until their sign-up is at their latest pace" {
  play(() => {
    coach = signed_in("admin")
    id = posted(coach, tuesday(lanes: 1, per_lane: 1))
    (ann, bo, cy) = (signed_up(id, "ann", 100), signed_up(id, "bo", 110), signed_up(id, "cy", 120))
    log_pace(ann, 100, swum_on: "2027-02-25")
    log_pace(ann, 90, swum_on: "2027-01-01")
    log_pace(bo, 109)
    deletes_latest(cy)
    tab = coach.open_tab("/sessions/{id}")
    expect tab.texts(css(".outdated")) == ["Latest pace 1:49", "No trial"]
    expect tab.texts(css(".waiting li:has(.outdated) .name")) == ["bo", "cy"]

    bo.send(entering(bo, id))
    expect becomes_true(15s, () => tab.texts(css(".waiting li:has(.outdated) .name")) == ["cy"])
  })
}

test "a sheet that has closed has no marks" {
  is_canceled = each(true, false)
  play(() => {
    coach = signed_in("admin")
    id = posted(coach, tuesday())
    log_pace(signed_up(id, "ann", 100), 105)
    expect coach.send(Server.outdated.entries(id)).map(it => it.latest) == [some(105)]
    if is_canceled { cancels(coach, id) } else { wait(34h) }
    expect coach.send(Server.outdated.entries(id)).is_empty()
    expect coach.open_tab("/sessions/{id}").texts(css(".swimmer")) == ["ann 1:40"]
  })
}
