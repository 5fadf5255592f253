# Reviews

## 2027-01-09, at e9c6e4c
I read the server, the page and the claims, and tried scenes and the built server in Chromium.
- **Timing.** Late, lost, offline and double presses, two devices, two coaches editing at once, a sign-up racing a disabling, and a kill and restart.
- **Forms.** Reloading the forms to post, edit and sign up, ticking who comes off while the sheet changes, and 2,000 random steps.
- **Odd input.** Names with markup, emoji and control characters, trials from the year 0 to 9999, and fourteen names of time zones.
- **Size.** 200 members on each of 168 sheets, where disabling someone took 1 s, and one press for 377 sessions.

### Bug: a session's own "Use my new pace" can sign you up again, or undo your choices
**Input.** This is the ticket's case 6, with the session's button in place of the one on My pace. A session has 1 lane of 2 and a gap of 10 s. Ann signs up for endurance at 1:30, logs 6:24, opens the session and presses "Use my new pace". The press is slow to arrive, and meanwhile she withdraws on another device. After it has arrived, Bo (2:10) signs up.

**The right answer.** Ann isn't on the sheet, and Bo has the lane. The last thing that she did was to withdraw, and her press only asked to change the pace of a sign-up that she had. The ticket asks just that of the other button, and NOTES.md says that the two do the same to a sign-up.

**What it did.** The sheet was empty after the withdrawal, and then Ann had a place again, at 1:36. Bo had to wait. She wasn't mailed, so unless she looks again, she holds a lane that she thinks she's given up.

Two other things that happen before the press arrives are undone in the same way:
- A coach takes Ann off. She's mailed "A coach has taken you off the sheet", and then has a place again.
- Ann changes to speed, else technique, on another device. She's put back in endurance, with no second choice.

I saw the withdrawal in a scene, with `tab.set_network(:late_request(2s))` before the click. I saw all three on the built server, with Chromium offline for four seconds from the click. Withdrawing in the same tab ends correctly, and so does "Use my new pace for all".

### For the owner to decide
I saw each of these, and none is counted as a bug. README.md or NOTES.md names the first three.
1. **"Use my new pace for all" can cost you your first choice, and you can't undo it.** In 2 lanes of 2 with a gap of 10 s, Bo (1:22) and Ann (1:30, else endurance) do speed, Cy (1:40) does endurance, and Di (1:24, speed) waits. Ann logs 6:24 and presses, which puts her in endurance and gives Di her place in speed. If 6:24 was a typing slip, deleting it and pressing again leaves her in endurance. This bears on the open question in NOTES.md.
2. **Someone can wait while everyone in the lane would rather do their workout.** In 1 lane of 4, Ann (1:30) and Bo (1:32) both chose speed, else endurance, and got endurance behind a swimmer who has since withdrawn. Cy (1:31, speed) waits. All three want speed and would fit, but Ann and Bo stay in endurance and Cy doesn't swim.
3. **A coach gets no mark for a trial that's too old.** A session on March 2 was put off to December 1. Ann kept her place on a trial from February 20, with nothing beside her name.
4. **Mail is given up after about three days.** With the relay down for 80 hours, Ann was never told of a cancellation, though the session was still over two weeks off when the relay came back. NOTES.md only says that a mail is dropped if it's no longer true. With it down for 48 hours, Bo was sent "You have a place" for a session that had ended the day before.

## 2027-01-09, at 7d5a5d4
The code is as it was for the review above, so I looked elsewhere, in scenes and on the built server with Chromium.
- **The rules.** 9,000 random steps on the built server agreed with a brute-force model of my own, as did each preview and the 790 mails about places.
- **Accounts.** Inviting, withdrawing and disabling across ranks, two admins disabling each other, a coach demoted with tabs open, a shared device, and someone else signing in when a session ends.
- **Running it.** An upgrade from 1ea2988 with mail queued, a full disk, a clock set back between two trials on one day, and a relay that refuses some addresses or all. `stet release` passed. This machine lacks the tools for `--verify` and `stet deploy docker`, so those and backups are untried.
- **Screens.** Dialogs left open while the sheet or the roster changes, Back, posting again after an outage, two coaches changing one workout, paging through past sessions that end together, eight browser languages, and taking all 120 swimmers off at once.
- **Size.** Sheets of 200, rigged so that one withdrawal moves everyone else up, took 0.15 s each. Disabling someone who was on 24 of them took 4 s. With 74, it was refused at the 10 s CPU limit. No real club would have such sheets.

### Bug: a late "Withdraw" takes away a place that you've signed up for since
**Input.** A session has 1 lane of 2 and a gap of 10 s, and Ann (1:30) has a place in endurance. She confirms "Withdraw" on her phone, which has no signal, so she withdraws on her laptop. There she changes her mind, signs up for speed, and is told "You're in lane 1" and "your place is safe". Bo (2:10) signs up and waits. The phone gets its signal back 15 seconds after the press.

**The right answer.** Ann has the lane, and Bo waits. The sign-up that she asked to withdraw had already gone, and the last thing that she did was to sign up. Under rule 4 of NOTES.md you lose a place by withdrawing, and she never withdrew from this one.

**What it did.** Ann was taken off the sheet, and Bo was given the lane and mailed. Ann wasn't mailed, so unless she looks again, she comes to the pool with no place.

The same happens if she only presses "Switch to speed" on the laptop. A coach's late "Take off" also removes a sign-up that she's made since, though she's mailed then. I saw all three on the built server, with Chromium offline. The window is short: after 45 seconds offline the phone had given up, and she kept her place.

The first review's bug isn't only in "Use my new pace". In a scene, a late "Switch to speed" also signed Ann up again after she had withdrawn.

### For the owner to decide
I saw each of these, and none is counted as a bug. NOTES.md names the first.
1. **A session that's posted from abroad closes at the wrong time, and nothing shows it.** A London club's coach posts a session for 7:00 PM from a device on Sydney time. Every screen says 7:00 PM, but the sheet closes at 8:00 that morning in London. At noon it had left the list of sessions, and Ann couldn't withdraw for Bo, who was waiting. No screen gives the zone, and an edit from London keeps it.
2. **One refusal by the relay can lose a mail for good.** A swimmer whose mailbox was full (552) for 20 seconds was never told of five cancellations. When the relay answered a bare 550 to everyone for 20 seconds, all 60 mails were given up. Only the server's log says so, and the coach is told "Everyone on the sheet will be emailed". Refusals worded as a sending limit or a wrong setting were retried, and one bad address held up nobody else.
3. **After a device sleeps, "Swum on" offers the day that it went to sleep, for up to ten minutes.** Ann leaves My pace open on March 1, and logs 6:00 elsewhere on March 4. On March 8 she wakes the device and logs 6:24 without checking the date. It's saved for March 1, so her pace stays 1:30, with "24 s faster than before". I stood in for the sleep by moving the clock and not the timers.
