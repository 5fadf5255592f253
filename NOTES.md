# Notes

## Rules that must always hold

### Lanes
1. Everyone in a lane does the same workout. No lane has more swimmers or a wider gap in pace than the session allows, and no more lanes are used than it has.
2. Every confirmed swimmer is in exactly one lane. The fastest lane comes first, and so does the fastest swimmer in each. Lanes are of neighbors in pace, so nobody is faster than someone in an earlier lane that does their workout.

### Places
3. Regrouping never ejects a confirmed swimmer, even when two people sign up together. You only lose your place by withdrawing, or if a coach takes you off, names you in an edit, disables you or cancels the session.
4. Nobody is left waiting if any regrouping would fit them into either of their choices. A vacancy goes to the longest-waiting person who fits, in their first choice if it can be, or else their second. They have one turn for both, and a newcomer only gets a place that nobody who is waiting could take.
5. Nobody is left in their second choice who could move up to their first with every confirmed swimmer still fitting. People move up one at a time, starting with whoever got their place earliest. The waiting list is served before the first move and after each one, all as one step, so moving up costs nobody a place or a turn.
6. You only ever swim a workout that you chose, and only your own change can take you out of your first choice while you have a place. So wherever the confirmed swimmers have to fit, each counts in the workout that they have now.
7. Once a session has started or been canceled, its sheet never changes.

### Sign-ups
8. Nobody is on a sheet twice, and only you can sign yourself up or change your pace or choices. You do so with a recent trial of your own, for a workout that the session offers. A second choice is a different one that it offers.
9. A late press never reaches a later sign-up than the one that was shown, and a late withdrawal, take-off or change signs nobody up. Signing up afresh makes a different sign-up, even with the same choices.
10. "Use my new pace for all" only changes sign-ups that you have when you press it, and never your choices of workout. Each session that you're told was updated has you at your latest pace.

### A coach's changes
11. An edit costs nobody their turn, and costs nobody their place unless the coach named them. Those named leave first, and only then is the waiting list served, under the new limits. An edit that tightens a limit is the only way for several people to leave a sheet at once, or for anyone to leave as its limits change.
12. Adding a lane does just what the coach was shown: who gets in, with which workout, and who moves up. Otherwise it's refused as out of date.

### Mail
13. Mail that's still true isn't given up before its session ends.

### Who may see and do what
14. Anyone who isn't a coach learns nothing of your trials beyond the pace that you signed up with. Only you see your list of sign-ups at another pace.

| Who | May |
|-|-|
| A visitor | Create an account, sign in and reset their password |
| A newcomer | Wait for a coach to let them in. They see nothing of the club |
| A swimmer | See every session's lanes and waiting list, with names and paces. Log their own trials, sign up, change their own sign-up and withdraw |
| A coach | Also post, edit and cancel sessions, see what more room would do, and take someone off a sheet. See everyone's email address and latest trial. Let in, invite and disable swimmers |
| An admin | Also give roles, and demote or disable coaches and other admins |

## Other rules

### Trials and pace
- A trial is 400 m, in a time from 3:00 to 20:00, and its pace is a quarter of that, to the nearest second. Swimmers report their own. Their latest counts, if it was swum at most 90 days before the session. Of two on one day, the latest is the one that was logged last.
- A swimmer who has 1,000 trials or more is told to delete an old one before logging another.
- "Swum on" offers the device's date, within two seconds of its changing or of the device's waking. A date that's been typed stays.
- A sign-up keeps the pace that it was made with, until the swimmer takes up their latest one or changes a choice, which takes it up too. It outlives its trial, if that's deleted or the session is put off past its 90 days, and moving up needs no trial.
- On an open sheet, coaches see a swimmer's latest pace beside them if it isn't their sign-up's, or that they have no trial left. Nobody else sees either mark, not even that swimmer.

### Signing up and changing
- A sign-up has no second choice unless the swimmer picks one. Before saving, they see the lane and workout that they'd get, or that they'd wait.
- A confirmed swimmer who changes their choices or pace gets their first choice if every confirmed swimmer still fits, or else their second. If neither fits, it's refused. Those who wait are served after the change.
- Changing your choices or pace keeps your place, and your turn on the waiting list or for moving up. Withdrawing doesn't.

### "Use my new pace for all"
- My pace lists your sign-ups for open sessions that aren't at your latest pace, with a place or waiting, soonest first. The list is hidden when it's empty, or you have no trial.
- The button does to each what its session's own button would, at the pace that's your latest when the press arrives. So it may put you in your second choice, which the list warns of, though it doesn't show the outcome first. It passes over a sign-up where you'd lose your place or your trial is too old, which stays listed with the reason.
- Afterwards, My pace names each session that was updated, with your lane and workout or your number on the waiting list, and says where that's your second choice. This follows later changes until you leave the screen or press again, so a session is only named while it's open and has you at your latest pace.

### Late presses
What a late press does depends on what has become of the sign-up that was shown. Any change by the swimmer counts, even one that was changed back or made by "Use my new pace for all". Getting a place, moving up and changing lane don't. A press that's refused changes nothing and mails nobody, and the person is told to look again.

| Press | The swimmer has changed it | They're off the sheet | They've signed up afresh |
|-|-|-|-|
| A change of choices or pace | Refused | Refused | Refused |
| "Withdraw" | Refused | Quietly succeeds | Refused |
| A coach's "Take off" | Applies | Quietly succeeds | Refused |
| A name in a coach's edit, or "Use my new pace for all" | Applies | Passed over | Passed over |

- A late "Sign up" is refused if it finds the swimmer on the sheet. It's also refused if the session has moved to another time or pool, and so is a change.
- Quick presses in one tab end as the swimmer last asked, so a "Withdraw" follows on from that tab's own change. While a withdrawal is on its way, the form's button is disabled.
- Someone who signs up afresh while a coach is still choosing whom to take off has to be chosen again.

### Sessions
- A session has 1 to 10 lanes of 1 to 12 swimmers, and a gap of 0 to 60 seconds per 100 m. It offers some of four workouts, and one that's anyone's first or second choice can't be removed.
- A session is posted up to a year ahead, for up to 12 weeks at once. It's listed until it ends. Until 90 days before it, no trial would count, so its screen gives the day from which one will.
- A session's date and time are in its own time zone, which the coach's forms show and can change. A new one starts with the zone that the last one posted has now, or the device's if it's the first. The session's screen names the zone when the viewer's clock would differ at the start.
- A time that the clocks skip is refused, and then no week is posted. A time that comes twice means the first.
- A session has "moved" if its pool or the moment of its start has changed, even by a change of zone alone.
- When the confirmed swimmers wouldn't fit a coach's new limits, the form lists them with their lane, pace and address, with nobody chosen, and says whether the rest would fit. The edit is refused if they don't, or if it names anyone and tightens no limit. Those named leave even if everyone would fit by then, but one who no longer has a place is passed over, even if they're now waiting.
- Disabling someone takes them off every open sheet, and enabling them doesn't put them back. Turning a newcomer away disables them too, but it's refused once they've been let in.

### A session's screen
- Spare lanes are used to spread people out, and are taken back when a newcomer needs one. So a place is safe, but a lane number may change.
- The lanes are headed by how many are swimming, and a swimmer in their second choice is marked with their first. Your own panel says which workout you have, and whether you may still move up.
- The waiting list shows both choices, with a reason for each. If it's the same reason, it's given once and names both workouts.
- A coach is shown what one more lane would do whenever someone is waiting or in their second choice. Someone who would get in and then move up is listed as getting in, with the workout that they'd end in.
- Here and on every other screen, any title, pool, name or set that the forms accept stays within the window. Your own name in the top bar is cut short to fit.

### Mail
- Swimmers are mailed when they come off the waiting list, move up or are taken off a sheet, and when their session is moved or canceled. They aren't mailed once they're disabled, or about what they've done themselves, apart from a coach whose change also lets them in or moves them up.
- A mail describes the session as it is when the mail is sent. "Your session has moved" names the zone. "You have a place" and "You have your first choice" name the workout, and someone who gets in and moves up in one step is sent only the first.
- A mail that's been held up is dropped if it's no longer true. "You have your first choice" is true while the swimmer has a place in whatever their first choice is by then, and neither it nor "You have a place" is true once the session has ended.
- Otherwise, whatever the relay answers, a mail is tried at least every ten minutes or so, for three days from its change or until the session's end, whichever is later. A refused address holds up nobody else. Mail that an earlier release gave up in the last 30 days is tried again on the same terms.
