# Notes

## Open questions
- **Does a named swimmer come off if, by the time the edit is saved, everyone would fit?** Today they do, since the coach named them. It takes a withdrawal in the moment before the save, as the form stops naming anyone once it sees that everyone fits. The alternative is to refuse that save.

## Rules that must always hold

### Lanes
1. Everyone in a lane does the same workout.
2. No lane has more swimmers than the limit, or a wider gap in pace than the limit, and no more lanes are used than the session has.
3. Every confirmed swimmer is in exactly one lane. The fastest lane comes first, and so does the fastest swimmer in each. Lanes are of neighbors in pace, so nobody is faster than someone in an earlier lane that does their workout.

### Places
4. Regrouping never ejects a confirmed swimmer, even when two people sign up together. You only lose your place by withdrawing, or if a coach takes you off the sheet, names you in an edit or cancels the session.
5. A vacancy goes to the longest-waiting person who can be fitted in. Nobody moves ahead of someone who signed up before them, so a newcomer gets in while others wait only if none of them could be fitted into that place.
6. Nobody is left waiting if there's any way to regroup the lanes that would fit them in.
7. Nobody is on a sheet twice, and only you can sign yourself up or change your pace or workout.
8. You sign up with a recent trial of your own, for a workout that the session offers.
9. The people whom the coach is shown for one more lane are those who get in if it's added.
10. Once a session has started or been canceled, its sheet never changes.

### A coach's edit
11. An edit costs nobody their place unless the coach named them, and costs nobody who is waiting their turn.
12. Nobody is given a place in a lane that the same edit gives up. Those named leave first, and only then is the waiting list served, under the new limits.
13. Naming swimmers in an edit that tightens a limit is the only way for several people to leave a sheet at once, or for anyone to leave as its limits change.

### Who may see and do what
14. Anyone who isn't a coach learns nothing of your trials beyond the pace that you signed up with.

| Who | May |
|-|-|
| A visitor | Create an account, sign in and reset their password |
| A newcomer | Wait for a coach to let them in. They see nothing of the club |
| A swimmer | See every session's lanes and waiting list, with names and paces. Log their own trials, sign up, change their own sign-up and withdraw |
| A coach | Also post, edit and cancel sessions, see what more room would do, and take someone off a sheet. See everyone's email address and latest trial. Let in, invite and disable swimmers |
| An admin | Also give roles, and disable coaches and other admins |

## Other rules
- A trial is 400 m, and counts if it was swum at most 90 days before the session. Swimmers report their own, and their latest one counts.
- A swimmer may keep 1,000 trials. Another is refused, with a message to delete an old one first. Anyone who already has more keeps them.
- A pace is a quarter of the 400 m time, to the nearest second. A trial's time is from 3:00 to 20:00.
- A sign-up keeps the pace that it was made with, until the swimmer takes up their latest one or changes workout, which takes it up too.
- A sign-up outlives its trial, if that's deleted or the session is put off past its 90 days. On an open sheet, coaches see a swimmer's latest pace beside them if it isn't their sign-up's, or that they have no trial left. Nobody else sees either mark, not even that swimmer.
- A confirmed swimmer may change workout while others wait, if every confirmed swimmer still fits. They keep their place, so there's no vacancy to offer.
- Changing your workout or pace keeps your turn on the waiting list. Withdrawing doesn't.
- A coach may take anyone off a sheet, one at a time, and that swimmer is told.
- When the confirmed swimmers wouldn't fit a coach's new limits, the form lists them with their lane, pace and address, with nobody chosen, and says whether the rest would fit. If they don't when it's saved, nothing changes and nobody is mailed. Those named leave the sheet and are told, but one who no longer has a place is passed over, even if they're now waiting. An edit that names anyone and tightens no limit is refused.
- Spare lanes are used to spread people out, and are taken back when a newcomer needs one. So a place is safe, but a lane number may change.
- A session has 1 to 10 lanes of 1 to 12 swimmers, and a gap of 0 to 60 seconds per 100 m. It offers some of four workouts, and one that's been chosen can't be removed.
- A session is posted up to a year ahead, for up to 12 weeks at once. Its time is in the zone of the device that posted it, and it's listed until it ends. Until 90 days before it, no trial would count, so its screen gives the day from which one will.
- Swimmers are mailed when they come off the waiting list, are taken off a sheet, or their session is moved or canceled. They aren't mailed about what they've done themselves, apart from a coach whose change to a session also lets them in, nor once they're disabled. A mail that's been held up is dropped if it's no longer true.
- Disabling someone takes them off every open sheet. Turning a newcomer away disables them too, but it's refused once they've been let in.
- Any title, pool, name or set that the forms accept stays within the screen. Your own name in the top bar is cut short to fit.
