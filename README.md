# Swim Lanes by Pace

A sign-up sheet for a triathlon club's pool sessions. The coach posts a session with its lanes and limits. Swimmers sign up with a recent 400 m trial and a workout, and the lanes regroup to fit them in, each with neighbors in pace. Those who don't fit wait their turn, and the coach sees who else could swim with one more lane. To give a lane up, the coach names who comes off, and saves that with the edit. NOTES.md has the rules.

A swimmer may name a second choice of workout, and does that until there's room in their first. People move up one at a time, so groups that could only move together stay put. Two swimmers in full lanes who each want the other's workout aren't swapped, and a lane doesn't change workout just because everyone in it would like to.

A new trial changes no sign-up by itself. My pace lists those that are at another pace, and one button updates them, apart from any where the swimmer would lose their place or the trial is too old.

A press that arrives late, as from a phone with poor signal, never reaches a later sign-up than the one that was on the screen. There's one limit: a late "Sign up" that finds the swimmer off the sheet signs them up, even if they've signed up and withdrawn, or been taken off, in between.

    ADMIN_EMAIL=you@example.com ADMIN_PASSWORD=… stet run --watch

Then open http://127.0.0.1:8081 and sign in as that admin, who is also a coach. Others create an account, and a coach lets them in under People. `stet run` prints the mail that it would send, and needs Node 22.15 or later. Any admin can demote or disable another.

## What's proved
The proofs are about calls that return, and take the store's word for what it saves. "Fit" means that some grouping keeps the limits, whether or not the app would choose it, with each confirmed swimmer in the workout that they have now. To "move up" is to go from your second choice to your first, and to be "moved down" is the reverse. A session is "open" until it starts or is canceled.

These are proved of the functions that group swimmers and edit a sheet.
- If the confirmed swimmers fit, each is in exactly one lane. Each lane has one workout and keeps the limits on numbers and pace, and there are no more lanes than the session has.
- Lanes are in the order of their leaders' paces, and each has its fastest swimmer first. They're of neighbors in pace, so nobody is faster than someone in an earlier lane that does their workout.
- Swimmers are said to fit just when they do.
- After a sign-up, a change to one, a withdrawal or new limits, the sheet is just what these steps give. Go down the waiting list from the longest-waiting, and admit each in their first choice if it fits by then, or else in their second. Then, of those who could move up, move the one who got their place earliest. Repeat both until nothing changes. So nobody moves up while someone waiting would fit. The rest wait in the same order.
- Before those steps, any confirmed swimmers whom the coach named with new limits come off, and a new sign-up joins the end of the list. Someone who changes their entry keeps their place or turn. If it's a place, they're put in their first choice if everyone fits, or else in their second.
- The sign-up or withdrawal is recorded, and nobody else's pace or choices change. No other confirmed swimmer is moved down, or loses their place, unless they were named with new limits. If the confirmed swimmers fitted before, they still do, nobody is left waiting who would fit in either choice, and nobody is left in their second who could move to their first.
- A new sign-up is never refused for lack of room. New limits are refused just when the confirmed swimmers who stay wouldn't fit. A changed entry is refused just when they'd fit with it in neither of its choices. A refusal leaves the sheet as it was.

These are proved of the server's calls, when they succeed. That a valid call does succeed is only tested. A swimmer's "latest" trial is one of their own with none from a later day. Of two on one day, the one that was logged last counts, but that isn't proved. It's checked whenever a sign-up is saved, and only tested for what's shown.
- Signing up saves just that change to the sheet, for the user, with a workout that's offered, and any second choice is another that's offered. They're down for one of the two. The pace is from their latest trial, which was swum at most 90 days before the session.
- Each sign-up has a stamp, which is a number and a count of the swimmer's own changes. A new sign-up replaces none, and takes a higher number than the session's last. A change keeps the number and raises the count.
- A change or a withdrawal only reaches a sign-up whose stamp is the one that the page sent, and a change signs nobody up. A coach's "Take off" or edit, and "Use my new pace for all", only reach one whose number is the one that was sent. That the page sends what it showed is only tested.
- A session's own "Use my new pace" is a change, with the choices that were on the screen. That those are the saved ones is only tested.
- "Use my new pace for all" changes just the sessions that it reports, and only ones in which the user has the sign-up that the page sent. Each changes as it would if they'd saved the same choices at the pace of their latest trial, which was swum at most 90 days before it. They keep their choices and any place that they had, though it may now be in their other choice. It updates every sign-up that the page sent, if it's still there, open, at another pace, within those 90 days and has room.
- On My pace, a session that's listed as updated has the user at their latest pace, in the workout that's given. One that's listed at another pace is open, and has their sign-up at the pace that's given, which isn't their latest. This is proved of the lists that the server sends. That they leave nothing out, and are in order, is only tested.
- Withdrawing, or a coach's taking someone off, saves just that change to the sheet.
- Editing a session does nothing to its sheet but take off the confirmed swimmers who were named, and then apply the limits that are saved. Nobody else loses their place, their turn or their first choice, all who have a place fit those limits, and everyone's choices are still offered. That the limits and names are the ones that were typed and ticked is only tested.
- The coach's form is told that the rest would fit just when they would.
- On an open sheet, a coach is sent a mark for each swimmer who has no trial, or whose latest gives another pace, and for nobody else. The mark has that pace.
- Disabling someone leaves each session as it was, or with just their withdrawal. That it reaches every open sheet is only tested.
- Adding a lane adds exactly one, and admits and moves up just the people whom the preview named, in the workouts that it gave, or else it's refused. Straight after a preview it isn't refused as out of date, and gives the very lanes that were shown. Every open session of under 10 lanes has a preview.
- A session's screen is sent the lanes that the grouping makes of the saved sheet, and the saved waiting list, with each swimmer's own pace, workout, other choice and stamp.

These are proved of every mutation, including any that's added later.
- Only a coach can post a session, or change its plan or limits.
- A session that has started or been canceled never changes.
- Only you can log or delete your trials, and none is added that would give you over 1,000.
- On a new sheet, the confirmed swimmers fit, nobody waits who would, nobody could move up, and nobody is listed twice. A change to such a sheet keeps all that true, sends no confirmed swimmer back to wait, and moves nobody down but whoever made it.

## What's checked on every change
The store checks those last four again as it runs. It also refuses any change in which:
- a turn is jumped, for a place or for moving up, or the waiting list is reordered
- someone is given their second choice when their first would have fitted
- someone is signed up by another person, or taken off by anyone but themselves or a coach
- several people leave one sheet, or someone leaves as its limits change, unless a coach is tightening a limit and all who leave had a place
- a new or changed entry isn't at the pace of that swimmer's latest, recent trial
- a new or changed entry has a stamp that the swimmer could have had before in that session
- someone's first or second choice isn't offered, or the two are the same

The store can't tell whom a coach meant to take off. So a coach's mutation that's added later needs a claim of its own that nobody else is dropped.

## What's only tested
- That no other grouping of neighbors has less friction. Friction counts, for each pair in a lane, the gap between their paces plus one. It's compared with every such grouping of up to seven swimmers. Mixing paces can have less: two lanes of three are 90 95 | 95 95 100, at 19, though 90 100 | 95 95 95 would be 14.
- That valid calls are accepted, and that the outcome shown for each workout, with or without a second choice, is what choosing it gives. src/routes.tests compares the server with a plain model.
- Races. Seven races of three or four people are run in every order, and about 200 times each with the calls close together. Lost replies and crashes are tested too.
- Late presses on the page. src/late_presses.tests holds up each kind of press while up to five drawn steps are taken elsewhere, and tries quick presses in one tab.
- Who may see what. src/access.tests plays scenes with and without a secret: an email address, a swimmer's trials, a sign-up whose trial has gone, the trials before their latest, and a session that a newcomer mustn't see.
- The mail to swimmers. After every pair of nineteen steps with the relay down, each mail is true when it's sent, and everyone knows whether and where to swim. After every pair of nine steps with second choices, everyone also knows which workout they have. Each kind of mail is also tried against refusals and outages of up to a month, to see that it arrives just if it's still due. Mails that are already on their way can still arrive out of order.
- That "Swum on" follows the device's date. A sleep is simulated by moving the clock and not the timers.
- The moment at which a session starts, which comes from its date, time and zone. src/planning.tests posts, edits and views sessions from six zones, on both sides of a change of the clocks.
- That long text stays within the screen. src/session.tests fills the club's screens with the longest titles, pools, names and sets, and measures them in Chromium at three widths.
- The list of sessions, the reasons for waiting, and all that the page shows, including the number of your own lane or turn.

## Reading the code
Start with src/lanes.stet, src/grouping.stet and src/sheet.stet, which are pure. src/turns.stet says who should get a place or move up, for the proofs. share/stamps.stet says how a press names a sign-up. src/state.stet has the saved data and its rules, and src/access.stet says who may see it. The page starts in site/src/app.stet. To check it all, run `stet prove --thorough` and `stet test --thorough --scripts`.

The page uses Stet's look, data table, combobox, dialogs, menus, toasts, avatars and icons. The pool and the waiting list are plain lists, since only the rules may put them in order. So are the sessions on My pace, which are always soonest first and have nothing to sort, filter or tick. What a press updated is shown in the page, and not in a toast, since it may be a long list. The second choice is a plain select, and not the combobox, since it has at most three workouts to search. The coach ticks who comes off in a data table, and not in the combobox's MultiSelect, which hides the lanes that they need to compare.

## Putting it online
Stet's pages are experimental, and `stet doc KNOWN.pages` lists their known bugs.

For a hosting service, run `stet release --verify --target x86_64-linux-gnu` and then `stet deploy docker`, which adds a Dockerfile and out/backup. Ship everything in out/, and give it these settings. `stet doc DEPLOY BACKUPS` has the rest.
- HOST=0.0.0.0 serves other machines, and PORT is 8080 by default. HOSTS lists the names that people call it by, separated by commas, such as notes.example.com or a router's nas.lan or nas.fritz.box. The server refuses any other, apart from an address or a local name such as localhost.
- STET_BEHIND_PROXY=https says that a proxy in front of it handles TLS. With no proxy, as on a local network, set it to `none`. Passwords and cookies then travel unencrypted.
- DATA is the folder that it saves in, which has to be on a disk that lasts. After the first start, set DATA_THERE=1, so that it won't start empty if that disk is missing. Back it up with `out/backup --from FOLDER --to NEW_FOLDER`, and never with cp.
- ADMIN_EMAIL and ADMIN_PASSWORD add an admin. Use an address that's yours, since its mail can reset the password. If no admin can sign in, a new address adds another.
- SMTP is the mail relay's HOST:PORT, and SMTP_LOGIN is user:password@HOST if it needs a login. MAIL_FROM is the sender's address, and SITE_URL is where a mail's links lead.
