# Swim Lanes by Pace

This is a sign-up sheet for a triathlon club's pool sessions. A coach posts a session with its lanes and their limits. Swimmers sign up with a recent 400 m trial and a choice of workout, and the app regroups the lanes to fit them in beside people of a similar pace. Those who don't fit wait their turn, and are mailed when they get a place.

A swimmer may also name a second choice of workout. They do that until there's room in their first, and then they "move up". A coach can see who else could swim with one more lane, or give a lane up by naming who comes off. NOTES.md has the rules in full.

## Trying it
You need Stet, and Node 22.15 or later. Run this in the project's folder:

    ADMIN_EMAIL=coach@example.com ADMIN_PASSWORD=four-lengths-easy stet run --watch

The first build takes a minute or so. When it says "Open http://127.0.0.1:8081":

1. Open that address, and sign in with the email address and password above. You're now an admin, who is also a coach and may swim.
2. Press "Post a session", and then "Post". The form suggests tomorrow evening, with four lanes.
3. On the session's screen, type 6:00 under "400 m time" and press "Log trial". That gives you a pace of 1:30 per 100 m.
4. Press "Sign up". The screen says "You're in lane 1", and shows you in the pool.

To add another swimmer, open the same address in a private window and press "Create an account". `stet run` prints mail in place of sending it, so their code is in your terminal. Let them in under People, and they can open the session and sign up as you did. Everything is saved in the folder data/.

## Known limits
- People move up one at a time, so groups that could only move together stay put. Two swimmers in full lanes who each want the other's workout aren't swapped, and a lane doesn't change workout just because everyone in it would like to.
- Lanes are always of neighbors in pace, even where mixing paces would mean a little less overtaking. Two lanes of three are 90 95 | 95 95 100, and never 90 100 | 95 95 95.
- A new trial changes no sign-up by itself. The swimmer takes it up on a session's screen, or with "Use my new pace for all" on My pace.
- A press can arrive late, as from a phone with poor signal. A late "Sign up" that finds the swimmer off the sheet signs them up, even if they've signed up and withdrawn, or been taken off, in between.
- Mails that are already on their way can arrive out of order.
- Stet's pages are experimental, and `stet doc KNOWN.pages` lists their known bugs.

## What a club can rely on
Stet proves the following for every input. Here swimmers "fit" if there's any way at all to group them within the limits, with each confirmed swimmer in the workout that they have now.

- **Lanes keep the coach's limits.** Every confirmed swimmer is in exactly one lane. Each lane does one workout and keeps the limits on numbers and pace, and there are no more lanes than the session has. The fastest come first, and lanes are of neighbors in pace.
- **A place is safe.** No change sends a confirmed swimmer back to wait, and only their own change can take them out of their first choice. A sign-up or an added lane takes nobody off the sheet. A withdrawal, a take-off, an edit or a disabling takes off only those whom it names.
- **Nobody waits needlessly.** After any change, nobody is waiting who would fit in either of their choices, nobody is left in their second choice who could move up, and nobody is listed twice.
- **Turns are fair.** A vacancy goes to the longest-waiting swimmer who fits, in their first choice if it can be. Only then does anyone move up, starting with whoever got their place earliest. Changing a sign-up keeps its place or its turn.
- **You get what you asked for.** A sign-up is saved for you alone, in a workout that you chose and that's offered. Its pace is from your latest trial, which was swum at most 90 days before the session.
- **A late press can't reach a newer sign-up.** A change, a withdrawal, a take-off, an edit or "Use my new pace for all" only reaches the sign-up that the page named, and a change signs nobody up.
- **"Use my new pace for all" costs you no place.** It keeps your choices, updates every sign-up that it was sent and can update, and reports just those. You may end in your other choice of workout.
- **A coach's previews come true.** Adding a lane admits and moves up just the people who were shown, or else it's refused. Straight after a preview, it isn't refused as out of date, and gives the very lanes that were shown. When limits tighten, the form is told that the rest would fit just when they would.
- **Only the right people change things.** Only a coach can post a session, or change its plan or limits, and a session that has started or been canceled never changes. Only you can log or delete your trials, up to 1,000.

A sheet's own code is also proved never to refuse a newcomer for lack of room, and to refuse a change or new limits just when the confirmed swimmers wouldn't fit. The server is proved to send a session's screen the saved lanes and waiting list, to mark for a coach just those on an open sheet who have no trial or aren't at their latest pace, and to list nothing untrue about a sign-up's pace or workout on My pace.

The proofs are about calls that return, and take the store's word for what it saves. The claims in src/ have the exact terms.

### What's checked on every change
The store also tests each change as it's made, and saves nothing if a rule is broken. That covers code that's added later. It refuses a change that:
- jumps a turn, reorders the waiting list, or leaves someone waiting or in their second choice needlessly
- overfills the lanes, lists someone twice, or costs a confirmed swimmer their first choice or sends them back to wait
- signs up another person, or uses a pace that isn't from the swimmer's latest, recent trial
- has a choice that isn't offered, or two that are the same
- gives a sign-up a stamp that it has had before, which a late press could then match
- lets anyone but a coach take another person off, or takes off several people outside an edit that tightens a limit

The store can't tell whom a coach meant to take off. So a coach's mutation that's added later needs a claim of its own that nobody else is dropped.

### What's only tested
- **The page.** All that it shows is tested in scenes, including your lane or turn, the reasons for waiting and the list of sessions. So is that it sends what was shown, typed and ticked, however late a press arrives.
- **That valid calls succeed.** src/routes.tests compares the server with a plain model, including the outcome that's shown for each choice. It also runs seven races of three or four people in every order. Lost replies and crashes are tested too.
- **The mail.** Tests check that each mail is true when it's sent, that everyone ends up knowing whether, where and what they swim, and that mail which is still due outlasts a relay's refusals and outages.
- **Who may see what.** src/access.tests checks that no route gives away an email address, a trial or a session to someone who shouldn't see it.
- **That spare lanes are used well.** src/grouping.stet scores how much a lane's swimmers get in each other's way. For up to seven swimmers, tests check that no other grouping of neighbors scores better.
- **Dates and times.** Sessions are posted, edited and viewed from six time zones, on both sides of a change of the clocks. That "Swum on" follows a sleeping device's date is tested by moving the clock and not the timers.
- **That nothing is missed.** Tests check that disabling someone reaches every open sheet, and that the lists on My pace are complete and in order.
- **Which of two trials on one day is the latest.** The store checks that whenever a sign-up is saved, but what's shown is only tested.
- **That long text stays within the screen.** src/long_text.tests measures the club's screens in Chromium at three widths.

## Putting it online
For a hosting service, run `stet release --verify --target x86_64-linux-gnu` and then `stet deploy docker`, which adds a Dockerfile and out/backup. Ship everything in out/, and give it these settings. `stet doc DEPLOY BACKUPS` has the rest.
- HOST=0.0.0.0 serves other machines, and PORT is 8080 by default. HOSTS lists the names that people call it by, such as swim.example.com, separated by commas. The server refuses any other, apart from an address or a local name such as localhost.
- STET_BEHIND_PROXY=https says that a proxy in front of it handles TLS. With no proxy, as on a local network, set it to `none`. Passwords and cookies then travel unencrypted.
- DATA is the folder that it saves in, which has to be on a disk that lasts. After the first start, set DATA_THERE=1, so that it won't start empty if that disk is missing.
- ADMIN_EMAIL and ADMIN_PASSWORD add an admin. Use an address that's yours, since its mail can reset the password, and not the password above. Any admin can demote or disable another. If none can sign in, a new address adds one more.
- SMTP is the mail relay's HOST:PORT, and SMTP_LOGIN is user:password@HOST if it needs a login. MAIL_FROM is the sender's address, and SITE_URL is where a mail's links lead.

**Back up before every upgrade,** since an earlier release may not be able to open what a later one has saved. Use `out/backup --from FOLDER --to NEW_FOLDER`, and never cp. A tab that was open during the upgrade may need a reload.

**Take care over the relay's password.** If it's wrong, the queue doesn't pause. Each waiting mail retries by itself, and a strict relay may lock the account after that many failed logins.

## Reading the code
The server is in src/, the page is in site/src/, and what both use is in share/.

| For | Read |
|-|-|
| Who fits, and in which lane | src/lanes.stet and src/grouping.stet |
| Who has a place, and who waits | src/sheet.stet, which is proved against src/turns.stet |
| What's saved, and the store's rules | src/state.stet, src/state_rules.stet and src/sheet_rules.stet |
| Who may see what | src/access.stet |
| A typical mutation | src/sign_ups.stet, which ends in src/saving.stet |
| The mail about a change | src/notices.stet, src/notice_wording.stet and src/notice_mail.stet |
| Late presses | share/stamps.stet and site/src/own_presses.stet |
| The page | site/src/app.stet, and share/entries.stet for a sign-up as the page has it |
| What the tests share | src/helpers/ |

To check it all, run `stet prove --thorough` and then `stet test --thorough --scripts`.

The page uses Stet's look, data table, combobox, dialogs, menus, toasts, avatars and icons. It leaves them out in a few places:
- The pool and the waiting list are plain lists, since only the rules may put them in order. So are the sessions on My pace, which have nothing to sort, filter or tick.
- What "Use my new pace for all" updated is shown in the page and not in a toast, since it may be a long list.
- The second choice is a plain select and not the combobox, since it has at most three workouts to search.
- The coach ticks who comes off in a data table and not in the combobox's MultiSelect, which hides the lanes that they need to compare.
