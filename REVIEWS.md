# Reviews

## 8 January 2027, at 846305a

### What I tried
- **The built server:** a stranger, a learner and a volunteer on the staff's calls, and invitations at addresses that are taken. A repeated dismissal, 16 at once, a restart and 16 Undos at once. Odd names, dates, entry numbers and time zones. A second server on the same data, and a journal cut short, both of which are refused.
- **The page, in scenes:** lost, late and repeated requests, double clicks and a day offline. Forms that are left open, reloaded or gone back to. A colleague's change under an open dialog, corrections around a session and a dismissal, and a tutor who is demoted or disabled with the board open. A phone, and a wall display.
- **Size:** 200 learners and 120 topics, each of which needs all the earlier ones. The slowest call was the board's, at 0.55 s.
- **The gaps that README.md and NOTES.md name.** Those that could hurt someone are listed below.

### Bugs
**1. Putting the time zone right brings back people who have gone home.**

Input, at a center in New York that's still on UTC. Times are New York's, on Monday 1 March 2027.
1. At 18:50, load the sample with the zone left on UTC. At 19:00 the board empties, since it's midnight in UTC.
2. At 19:05, log Esther, Farid, Priya, Rosa, Sean and Yvonne in again. At 19:30, dismiss Oak.
3. At 19:35, set the time zone to America/New_York.

The right answer is that none of those six is here. Each one's latest movement is a departure at 19:30 that evening, which nobody has corrected. NOTES.md says that "the latest by its time wins", and that "nobody is suggested for a catch-up who has gone home". Its lines on changing the zone only warn that people drop off the board.

The board shows 16 people, with all six among them, and calls Farid for Dividing. Oak's register has each of them "Here since" their first arrival, and a session can be started with Farid. Nothing warns of it. Pressing Left in place of the dismissal ends the same way.

### For the owner to decide
Each of these was seen, and may be what you want. Unless it says otherwise, it starts from the sample, loaded at 19:00 on Monday 1 March 2027.

1. **Should a lesson that's logged late tick people who weren't in it?** Amina spends 40 minutes of Monday in the side room. On Tuesday, the form for Ash's Monday lesson ticks her with no note, and saving it marks Fractions as done for her. Elm's form ticks Ivan, who left at 19:00. The log has both facts, and a gap that's hidden this way never reaches the board. README.md names both cases.
2. **Should entries keep their date when the zone is put right?** After bug 1's steps, Farid's record says Came for both Monday and Tuesday, though he only came on Monday. The form for a late Tuesday lesson ticks all six. An arrival can't be moved to another evening, so each has to be struck out.
3. **Should a change of class be able to start on another evening?** Amina sits in Oak's lesson on Thursday, and is moved on Friday. Her Thursday says "Missed Fractions", which was Ash's lesson. If she's moved just after attending Ash's lesson instead, that evening says that she missed Oak's. Neither can be corrected.
4. **Should Finish tick someone whose Left was logged twice?** Amina goes home from a session, and two tutors press Left a second apart. The first entry is struck out as a duplicate. She has still left, but Finish lists her unticked and unmarked, as if her Left had been undone.
5. **Should a catch-up be loggable once its group has gone home?** With every class dismissed, the side-room screen has no groups, and so no "Log without a session". A volunteer who taught without a session has to wait for one of the group to come back.
6. **How many people should the wall display fit?** At 1920 by 1080, 40 people fit and 58 don't. With 76, the lamps of 22 of Oak's 26 are off the side with nothing to say so, and the last groups are below the bottom edge.
7. **Are O'Neil and O’Neil the same name?** Both can be added, as two learners, and a phone's keyboard often types the second. Their entries could then be mixed up.
8. **NOTES.md's open question on Undo** behaves as it says. If Rosa's dismissal is corrected to 19:20, Undo brings back the other five, and doesn't say that she was left out.
