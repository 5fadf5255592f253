// The part of My pace that brings a swimmer's sign-ups to their latest pace.
import locale
import time
import ../../share/swimming { stopwatch }
import ../../src/new_pace { SignUp }

pub view AnotherPace(listed: List<SignUp>) {
  if not listed.is_empty() {
    <div class="card stack another-pace">
      <h2>"Signed up at another pace"</h2>
      <ul class="list">
        for sign_up in listed {
          <li>
            <SessionLink id={sign_up.id} title={sign_up.title} date={sign_up.date}/>
            <span class="number">{stopwatch(sign_up.pace)}</span>
          </li>
        }
      </ul>
    </div>
  }
}

view SessionLink(id: Text, title: Text, date: time.Date) {
  <div><a href="/sessions/{id}">{title}</a><small>{locale.date(date, :full)}</small></div>
}
