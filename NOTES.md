# Notes

## Open questions
The brief doesn't settle these. Each has the answer that the app gives today.

- **Which trial counts, and how recent is it?** It's 400 m, since times over different distances don't compare, swum at most 90 days before the session. Swimmers report their own, and their latest one counts.
- **May a newcomer get in while others wait?** Yes, but only into a place that none of them could be fitted into.
- **Should a sign-up outlive its trial?** It does, if the trial is deleted or the session is put off past its 90 days. So someone who mistypes 4:40 for 8:40 and then corrects it stays in the fast lane, unless there's room at their real pace, and keeps out a swimmer who would fit. The alternative is to refuse to delete a trial while an open sheet uses it, or to show such sign-ups to the coach.
- **May a coach take a confirmed swimmer out?** Yes, one at a time, and the swimmer is told. Changing a session's limits never does it.
- **How does a coach give up a lane while people wait?** Only by first taking off those who are waiting and would fit, who lose their turns. Otherwise each place that the coach frees goes straight to one of them, who is mailed "You have a place", and the lane is still needed. The alternative is one step that lowers the limits and names who goes back to the head of the queue, which would be an exception to rule 4.
- **May a confirmed swimmer change workout while others wait?** Yes, if every confirmed swimmer still fits. They keep their place, so there's no vacancy to offer.
- **How many trials may a swimmer keep?** Any number. A member with a script can add about 100,000 in half a minute, which take about 40 MB, and nobody else can delete them. The alternative is a limit, such as 1,000 each.

## Rules that must always hold

### Lanes
1. Everyone in a lane does the same workout.
2. No lane has more swimmers than the limit, or a wider gap in pace than the limit, and no more lanes are used than the session has.
3. Every confirmed swimmer is in exactly one lane. The fastest lane comes first, and so does the fastest swimmer in each. Lanes are of neighbors in pace, so nobody is faster than someone in an earlier lane that does their workout.

### Places
4. Regrouping never ejects a confirmed swimmer, even when two people sign up together. You only lose your place by withdrawing, or if a coach takes you off the sheet or cancels the session.
5. A vacancy goes to the longest-waiting person who can be fitted in. Nobody moves ahead of someone who signed up before them.
6. Nobody is left waiting if there's any way to regroup the lanes that would fit them in.
7. Nobody is on a sheet twice, and only you can sign yourself up or change your pace or workout.
8. You sign up with a recent trial of your own, for a workout that the session offers.
9. The people whom the coach is shown for one more lane are those who get in if it's added.
10. Once a session has started or been canceled, its sheet never changes.

### Who may see and do what
| Who | May |
|-|-|
| A visitor | Create an account, sign in and reset their password |
| A newcomer | Wait for a coach to let them in. They see nothing of the club |
| A swimmer | See every session's lanes and waiting list, with names and paces. Log their own trials, sign up, change their own sign-up and withdraw |
| A coach | Also post, edit and cancel sessions, see what more room would do, and take someone off a sheet. See everyone's email address and latest trial. Let in, invite and disable swimmers |
| An admin | Also give roles, and disable coaches and other admins |

## Other rules
- A pace is a quarter of the 400 m time, to the nearest second. A trial's time is from 3:00 to 20:00.
- A sign-up keeps the pace that it was made with, until the swimmer takes up their latest one or changes workout, which takes it up too.
- Changing your workout or pace keeps your turn on the waiting list. Withdrawing doesn't.
- Spare lanes are used to spread people out, and are taken back when a newcomer needs one. So a place is safe, but a lane number may change.
- A session has 1 to 10 lanes of 1 to 12 swimmers, and a gap of 0 to 60 seconds per 100 m. It offers some of four workouts, and one that's been chosen can't be removed.
- A session is posted up to a year ahead, for up to 12 weeks at once. Its time is in the zone of the device that posted it, and it's listed until it ends. Until 90 days before it, no trial would count, so its screen gives the day from which one will.
- Swimmers are mailed when they come off the waiting list, are taken off a sheet, or their session is moved or canceled. They aren't mailed about what they've done themselves, apart from a coach whose change to a session also lets them in, nor once they're disabled. A mail that's been held up is dropped if it's no longer true.
- Disabling someone takes them off every open sheet. Turning a newcomer away disables them too, but it's refused once they've been let in.
