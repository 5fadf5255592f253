# Notes

## Open questions
- Should a late "Sign up" go through if the coach has moved the session meanwhile? Today it's refused, like any other sign-up for the old time or pool. "Whatever happened in between" is taken to be about the swimmer's own sign-ups.

## Rules that must always hold

### Lanes
1. Everyone in a lane does the same workout.
2. No lane has more swimmers than the limit, or a wider gap in pace than the limit, and no more lanes are used than the session has.
3. Every confirmed swimmer is in exactly one lane. The fastest lane comes first, and so does the fastest swimmer in each. Lanes are of neighbors in pace, so nobody is faster than someone in an earlier lane that does their workout.

### Places
4. Regrouping never ejects a confirmed swimmer, even when two people sign up together. You only lose your place by withdrawing, or if a coach takes you off the sheet, names you in an edit or cancels the session.
5. A vacancy goes to the longest-waiting person who can be fitted in, in their first choice of workout if it can be, or else their second. They have one turn for both. Nobody moves ahead of someone who signed up before them, so a newcomer gets in while others wait only if none of them could be fitted into that place.
6. Nobody is left waiting if there's any way to regroup the lanes that would fit them into either of their choices.
7. Nobody is on a sheet twice, and only you can sign yourself up or change your pace or choices.
8. You sign up with a recent trial of your own, for a workout that the session offers. A second choice is a different one that it offers.
9. Adding a lane does just what the coach was shown: who gets in, with which workout, and who moves up. Otherwise it's refused as out of date.
10. Once a session has started or been canceled, its sheet never changes.

### A coach's edit
11. An edit costs nobody their place unless the coach named them, and costs nobody who is waiting their turn.
12. Nobody is given a place in a lane that the same edit gives up. Those named leave first, and only then is the waiting list served, under the new limits.
13. Naming swimmers in an edit that tightens a limit is the only way for several people to leave a sheet at once, or for anyone to leave as its limits change.

### Second choices
14. You only ever swim a workout that you chose. Once you have your first choice, only your own change can take you out of it while you have a place. So nobody is moved down to make room for others, or by a coach's edit, and wherever the confirmed swimmers have to fit, each counts in the workout that they have now.
15. Nobody is left in their second choice who could move to their first with every confirmed swimmer still fitting.
16. Moving up costs nobody their place or turn, and nobody moves up while someone waiting could be fitted in.

### A new pace for all your sessions
17. "Use my new pace for all" only changes sign-ups that you have when you press it, and never your choices of workout.
18. Each session that you're told was updated has you at your latest pace.

### Late presses
19. A late withdrawal, take-off or change never reaches a later sign-up than the one shown, or signs anyone up. Signing up afresh makes a different sign-up, even with the same choices.

### Mail
20. Mail that's still true isn't given up before its session ends.

### Who may see and do what
21. Anyone who isn't a coach learns nothing of your trials beyond the pace that you signed up with. Only you see your list of sign-ups at another pace.

| Who | May |
|-|-|
| A visitor | Create an account, sign in and reset their password |
| A newcomer | Wait for a coach to let them in. They see nothing of the club |
| A swimmer | See every session's lanes and waiting list, with names and paces. Log their own trials, sign up, change their own sign-up and withdraw |
| A coach | Also post, edit and cancel sessions, see what more room would do, and take someone off a sheet. See everyone's email address and latest trial. Let in, invite and disable swimmers |
| An admin | Also give roles, and disable coaches and other admins |

## Other rules
- A trial is 400 m, and counts if it was swum at most 90 days before the session. Swimmers report their own, and their latest one counts.
- "Swum on" offers the device's date, within two seconds of its changing or of the device's waking. A date that's been typed stays.
- A swimmer may keep 1,000 trials. Another is refused, with a message to delete an old one first. Anyone who already has more keeps them.
- A pace is a quarter of the 400 m time, to the nearest second. A trial's time is from 3:00 to 20:00.
- A sign-up keeps the pace that it was made with, until the swimmer takes up their latest one or changes a choice, which takes it up too. Moving up isn't a change: it keeps that pace, and needs no trial.
- A sign-up outlives its trial, if that's deleted or the session is put off past its 90 days. On an open sheet, coaches see a swimmer's latest pace beside them if it isn't their sign-up's, or that they have no trial left. Nobody else sees either mark, not even that swimmer.
- My pace lists your sign-ups that aren't at your latest pace, with a place or waiting, soonest first. It leaves out sessions that have started or been canceled. The list is hidden when it's empty, or you have no trial.
- "Use my new pace for all" does to each listed sign-up what its session's own button would, at the pace that's your latest when the press arrives. It passes over one where you'd lose your place, or for which your latest trial is too old, and updates the rest. Those passed over stay listed, with the reason. It also passes over a sign-up that you've made afresh since the list was shown, but not one that you've only changed.
- "Use my new pace for all" may put you in your second choice, where your first has no room at the new pace. It doesn't show the outcome first. The section says beforehand that this can happen, and afterwards where it has.
- Afterwards, My pace names each session that was updated, with your lane and workout or your number on the waiting list. That follows later changes until you leave the screen or press again, so a session is only named while it's open and has you at your latest pace.
- A sign-up has no second choice unless the swimmer picks one. Before saving, they see the lane and workout that they'd get, or that they'd wait.
- Swimmers move up one at a time: of those who could, the one who got their place earliest. The waiting list is served before the first move and after each one, until nothing changes, all as one step.
- A confirmed swimmer who changes their choices or pace gets their first choice if every confirmed swimmer still fits, or else their second. If neither fits, it's refused and nothing changes. They keep their place, so there's no vacancy to offer, and those who wait are served after the change.
- Changing your choices or pace keeps your turn on the waiting list, or for moving up. Withdrawing doesn't.
- A swimmer's press on a session's screen applies only to her sign-up as it was shown. If that has since ended, or she has made or changed one, nothing changes, nobody is mailed, and she's told to look again. A change counts even if it was changed back, or made by "Use my new pace for all". Getting a place, moving up, changing lane and other people's sign-ups don't count.
- But a "Withdraw" that finds her off the sheet quietly succeeds, and a "Sign up" that finds her off it signs her up.
- Quick presses in one tab end as she last asked, so a "Withdraw" follows on from that tab's own change. While a withdrawal is on its way, the form's button is disabled.
- The waiting list shows both choices, with a reason for each. If it's the same reason, it's given once and names both workouts. In the lanes, a swimmer in their second choice is marked with their first. Your own panel says which workout you have, and whether you may still move up. The lanes are headed by how many are swimming, and not by places taken.
- A coach is shown what one more lane would do whenever someone is waiting or in their second choice. Someone who would get in and then move up is listed as getting in, with the workout that they'd end in.
- A coach may take anyone off a sheet, one at a time, and that swimmer is told. That's refused only if she has signed up afresh since she was shown. If she signs up afresh while the coach is still choosing, here or in an edit, she has to be chosen again.
- When the confirmed swimmers wouldn't fit a coach's new limits, the form lists them with their lane, pace and address, with nobody chosen, and says whether the rest would fit. If they don't when it's saved, nothing changes and nobody is mailed. Those named leave the sheet and are told, even if everyone would fit by then, but one who no longer has a place is passed over, even if they're now waiting, and so is one who has signed up afresh. An edit that names anyone and tightens no limit is refused.
- Spare lanes are used to spread people out, and are taken back when a newcomer needs one. So a place is safe, but a lane number may change.
- A session has 1 to 10 lanes of 1 to 12 swimmers, and a gap of 0 to 60 seconds per 100 m. It offers some of four workouts, and one that's anyone's first or second choice can't be removed.
- A session is posted up to a year ahead, for up to 12 weeks at once. It's listed until it ends. Until 90 days before it, no trial would count, so its screen gives the day from which one will.
- A session's date and time are in its own time zone. A new one starts with the zone that the last one posted has now, or the device's if it's the first. The forms to post and edit show the zone, by a name such as Europe/London, and the coach may change it.
- A change of zone that alters when the session starts is a move, with the usual checks. One that doesn't is saved, and mails nobody. Every "Your session has moved" names the zone. The session's screen names it when the viewer's clock would differ at the start.
- Swimmers are mailed when they come off the waiting list, move up, are taken off a sheet, or their session is moved or canceled. They aren't mailed about what they've done themselves, apart from a coach whose change to a session also lets them in or moves them up, nor once they're disabled.
- A mail that's been held up is dropped if it's no longer true. Otherwise, whatever the relay answers, it's tried at least every ten minutes or so, for three days from its change or until the session's end, whichever is later. A refused address holds up nobody else. Mail that an earlier release gave up in the last 30 days is tried again on the same terms.
- "You have a place" and "You have your first choice" name the workout that the swimmer has when the mail is sent. Someone who gets in and moves up in one step is sent only the first. The second is true for as long as they have a place in whatever their first choice is by then. Both stop being true at the session's end.
- Disabling someone takes them off every open sheet. Turning a newcomer away disables them too, but it's refused once they've been let in.
- Any title, pool, name or set that the forms accept stays within the screen. Your own name in the top bar is cut short to fit.
