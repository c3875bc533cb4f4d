# Reviews

## 8 January 2027, at 846305a

### What I tried
- **The built server:** a stranger, a learner and a volunteer on the staff's calls, and invitations at addresses that are taken. A repeated dismissal, 16 at once, a restart and 16 Undos at once. Odd names, dates, entry numbers and time zones. A second server on the same data, and a journal cut short, both of which are refused.
- **The page, in scenes:** lost, late and repeated requests, double clicks and a day offline. Forms that are left open, reloaded or gone back to. A colleague's change under an open dialog, corrections around a session and a dismissal, and a tutor who is demoted or disabled with the board open. A phone, and a wall display.
- **Size:** 200 learners and 120 topics, each of which needs all the earlier ones. The slowest call was the board's, at 0.55 s.
- **The gaps that README.md and NOTES.md name.** Those that could hurt someone are listed below.

### Bugs
**1. Putting the time zone right brings back people who have gone home.**

Input, at a center in New York that's still on UTC. Times are New York's, on Monday 1 March 2027.
1. At 18:50, load the sample with the zone left on UTC. At 19:00 the board empties, since it's midnight in UTC.
2. At 19:05, log Esther, Farid, Priya, Rosa, Sean and Yvonne in again. At 19:30, dismiss Oak.
3. At 19:35, set the time zone to America/New_York.

The right answer is that none of those six is here. Each one's latest movement is a departure at 19:30 that evening, which nobody has corrected. NOTES.md says that "the latest by its time wins", and that "nobody is suggested for a catch-up who has gone home". Its lines on changing the zone only warn that people drop off the board.

The board shows 16 people, with all six among them, and calls Farid for Dividing. Oak's register has each of them "Here since" their first arrival, and a session can be started with Farid. Nothing warns of it. Pressing Left in place of the dismissal ends the same way.

### For the owner to decide
Each of these was seen, and may be what you want. Unless it says otherwise, it starts from the sample, loaded at 19:00 on Monday 1 March 2027.

1. **Should a lesson that's logged late tick people who weren't in it?** Amina spends 40 minutes of Monday in the side room. On Tuesday, the form for Ash's Monday lesson ticks her with no note, and saving it marks Fractions as done for her. Elm's form ticks Ivan, who left at 19:00. The log has both facts, and a gap that's hidden this way never reaches the board. README.md names both cases.
2. **Should entries keep their date when the zone is put right?** After bug 1's steps, Farid's record says Came for both Monday and Tuesday, though he only came on Monday. The form for a late Tuesday lesson ticks all six. An arrival can't be moved to another evening, so each has to be struck out.
3. **Should a change of class be able to start on another evening?** Amina sits in Oak's lesson on Thursday, and is moved on Friday. Her Thursday says "Missed Fractions", which was Ash's lesson. If she's moved just after attending Ash's lesson instead, that evening says that she missed Oak's. Neither can be corrected.
4. **Should Finish tick someone whose Left was logged twice?** Amina goes home from a session, and two tutors press Left a second apart. The first entry is struck out as a duplicate. She has still left, but Finish lists her unticked and unmarked, as if her Left had been undone.
5. **Should a catch-up be loggable once its group has gone home?** With every class dismissed, the side-room screen has no groups, and so no "Log without a session". A volunteer who taught without a session has to wait for one of the group to come back.
6. **How many people should the wall display fit?** At 1920 by 1080, 40 people fit and 58 don't. With 76, the lamps of 22 of Oak's 26 are off the side with nothing to say so, and the last groups are below the bottom edge.
7. **Are O'Neil and O’Neil the same name?** Both can be added, as two learners, and a phone's keyboard often types the second. Their entries could then be mixed up.
8. **NOTES.md's open question on Undo** behaves as it says. If Rosa's dismissal is corrected to 19:20, Undo brings back the other five, and doesn't say that she was left out.

## 8 January 2027, a second review, at d5384d4

The code is the same as in the review above, so its bug and its questions are still open. The numbers here go on from its own.

### What I tried
- **The built server in Chromium, with real keys and clicks:** the name picker, typed dates, double clicks on buttons that move, lists that change under a form, reloads and Back, and the tables' pages and search. A phone, a device in another zone, a learner who signs in on a device that staff have just used, and a server that hangs under the wall display.
- **Accounts over time:** removing a sign-in and using its account again, 250 invitations, one that has expired, and a taken address in other capitals or with spaces. A new ADMIN_EMAIL, and two coordinators who demote each other at once, 200 times.
- **Upgrades in the middle of an evening,** to a release from each of three earlier commits, with the wall display and a lesson form left open. The board, the log, the records, an invitation and an open session all came through.
- **Ten years of teaching:** 20,000 lessons and 2,000 learners, with 200 here. The slowest call took 0.12 s, and a restart 0.24 s.
- **The rest:** each time zone that Node lists, the log's pages for the year 27, and departures that are corrected around a session.

I couldn't try `stet deploy docker`, out/backup or a release's `--verify` step, since they need Stet's extra tools, which weren't installed.

### Bugs
Both start from the sample.

**2. A name that's typed under "From other classes" is left out of the lesson, with no warning.**

Input:
1. On Ash's register, press "Log a lesson". Its topic is Fractions, which Grace Okafor of Elm has missed.
2. Type "Grace Okafor" under "From other classes", and press Tab. The field still reads "Grace Okafor", like any field that's filled in.
3. Press "Log for 5 people".

The right answer is to log the lesson for Grace too, or else to stop and say that she hasn't been picked. The form that the tutor saved names her, and NOTES.md says that sitting in on another class's lesson counts as receiving it.

The page says "The lesson is logged", and the entry has only Ash's five. Grace keeps her gap for Fractions. The only hint is the number on the button. Clicking it straight after typing ends the same way.

Pressing Enter does pick a name that matches. But after a slip, such as "Grase Okafor", Enter logs the lesson at once, without her. Under "Who was taught", in the form that corrects a lesson, that slip saves the correction without her too.

**3. A former learner who joins the staff can be "Unnamed" in the log for good.**

Input:
1. Invite Priya Nair from her screen under Learners, and have her choose a password. Later, press "Remove sign-in".
2. She comes back as a volunteer. "Invite staff" refuses her address, since it already has an account. So choose "Make volunteer" for that account, which is how NOTES.md says that a learner joins the staff.
3. She takes the Dividing group, and finishes the session.

The right answer is that the session and its entry have her name. NOTES.md says that "every entry says who logged it", and that the board shows who started a session.

The wall display says "Started by Unnamed", and the log gives "Unnamed" as the catch-up's author. Accounts lists her so too, and has no way to give a name. Once she has logged an entry, nothing mends it. I tried inviting her again, giving the account back to her learner record, and renaming that learner.

### For the owner to decide
9. **Should staff be renamable, and have names that differ?** Each coordinator whom ADMIN_EMAIL adds is called "Coordinator", and staff can be invited under a name that's in use. I had three with that name. The log shows only the name, so it can't tell their entries apart. A slip in a name also stays once its invitation is accepted.
10. **Should a catch-up's ticks outlast a reload?** In "Log without a session" for Dividing, untick Kofi and tick Joanne. After a reload, Kofi is ticked and Joanne isn't, with no notice, and the button still says 4 people. Saving then would close the wrong gap. The form that starts a session ticks Kofi again too.
11. **How many topics should the wall display fit?** At 1920 by 1080, with 16 people and a session open, 20 fit and 22 don't. With 30, the last ten rows of lamps are below the bottom edge, with nothing to say so. The ranking still shows.
12. **Should the wall display stay signed in?** It turns into the sign-in form 30 days after someone signed it in, at whatever hour that is. README.md doesn't mention it.
13. **Should the search under Learners find a missed topic?** "Dividing" gives "No results", though the table shows it beside six people.
