# Notes

## Open questions for the owner
None.

## Rules that always hold
Who may see and do what. A tutor may also do all that a volunteer may, and a coordinator all that a tutor may.

| Person | May |
|-|-|
| A visitor | Sign in, or ask for a link to reset a password. Nobody joins without an invitation |
| A learner | See their own attendance and gaps, and nothing about any other learner or about a side-room session |
| A volunteer | See the board, the log and the learners. Start, change, finish or cancel any side-room session. Log catch-ups, and correct their own |
| A tutor | Log arrivals, departures and lessons for any class, dismiss any class and undo that, correct any entry, and choose a class's next lesson |
| A coordinator | Change the course, the classes, the learners, the side room's seats and the time zone. See email addresses, invite people, give roles and rename the staff |

- A learner has a gap exactly when their class has covered a topic and no entry shows them receiving it.
- Moving, withdrawing or bringing back a learner never changes what their record says of an earlier evening.
- Nobody is marked as missing a lesson of a class that they weren't in that evening.
- The board ranks topics by how many people in the building missed them, across all classes, and puts first any topic that one of those people's next lesson depends on.
- Nobody is suggested for a catch-up who has gone home, or who has already had the topic.
- Two tutors logging the same arrival count one person.
- The lesson form never ticks, by itself, anyone who didn't come on the evening that it shows, or who is in the side room as tonight's ticks are set.
- A lesson or a correction is never saved while a name is typed in it but not picked.
- There's never more than one open session, and nobody is shown in the side room who isn't in the building.
- A session closes no gap until it's finished, and logs at most one catch-up.
- A dismissal is saved whole or not at all, and logs out nobody who is in the side room, in another class, or not named in its question.
- Neither dismissing a class nor undoing that gives anyone a gap, or closes one.
- A departure alone never makes a record say Came.
- Neither correcting only a time nor changing the time zone ever puts someone who has left back in the building.
- No entry is ever changed or removed. A correction is a new entry, the original stays visible, and only the correction counts.
- An entry is corrected at most once. After that, it's the correction that can be corrected.
- Every entry says who logged it and when, and nothing is logged for a time that hasn't come yet.
- An entry never names a learner, a class or a topic that doesn't exist.
- A topic comes after everything that it needs, so prerequisites never go round in a circle.
- A learner is never erased. Someone who stops coming is withdrawn, and can be renamed.
- An account belongs to at most one learner.
- Nobody joins the staff without a name.

## Other rules that a user would notice

### Evenings, and who is here
- An evening is one date in the center's time zone. At midnight there, everyone counts as having gone home.
- Each of the three ways to begin sets the time zone to that of the coordinator's device, unless the center already has a topic, a class or a learner. A coordinator who goes straight to Setup stays on UTC, with its warning.
- An entry, a change of class, a dismissal and a session all keep their date if the time zone is changed. If that gives tonight another date, the dismissal is no longer shown and can't be undone. The session shows as unfinished, and while its date is still to come, it can be cancelled but not finished. Someone who arrived under tonight's date, then left under another and didn't come back under that one, shows as having left.
- Only arrivals and departures decide who is in the building, and the latest by its time wins. Of two at one instant, the one that was logged or corrected later comes last.
- An arrival that's logged twice stays in the log twice, and the learner is here until they leave or both are struck out.
- Someone who has left is only logged in again by Back in, so a screen that's out of date can't do it. Nobody can be logged out who has no arrival that evening.
- A departure with no arrival that counts before it stays in the log as it is. The register ignores it, and the record shows it as taken back.

### Lessons and catch-ups
- A catch-up doesn't count as a class covering a topic. Sitting in on another class's lesson counts as receiving it.
- The board shows the first six groups, and the side-room screen shows them all. Under them, that screen lists the other topics that anyone has missed, in the course's order.
- "Closed tonight" counts the gaps that would be open without tonight's catch-ups, including those of people who have gone home.
- A lesson or a catch-up names at least one person. A lesson can be logged for an earlier evening, and a catch-up can be corrected to one, but never before 1 January 2000. One that was already saved with such a date can be struck out, or corrected to an evening that's allowed, but not put back as it was.
- The lesson form sets its ticks as it opens, and afresh whenever its evening is changed, which also empties "From other classes". It names the evening that they come from.
  - For tonight, it ticks those of the class who are here and not in the side room, and can't be saved until the server has said who is in that room. It marks those people, who can still be ticked. Beside anyone who was there earlier tonight, even in a cancelled session, it gives the times of each visit.
  - For any other evening, it ticks those who were in the class then and whose record says Came, unless they're now withdrawn. It can't be ticked or saved until they've been fetched.
- "Log without a session" ticks those who missed the topic and are here. It works whatever the seats, and whether or not a session is open.
- Once a form has set its ticks, nobody's coming or going changes them, in the building or the side room. Someone who is withdrawn meanwhile drops off the form, and isn't logged. A lesson or a catch-up whose form is left open past midnight is logged for the evening on which that was opened.
- While "From other classes" or "Who was taught" holds text that hasn't been picked, saving says so beside the field, and keeps the form as it is. Spaces alone count as empty, and spaces around a name don't stop it from matching.

### Corrections
- A correction needs a reason, and has to change something. A strike-out can be put back.
- An arrival or a departure can't be moved to another evening. If it's corrected to the minute in which another was logged, it stays before or after that one, as it was. Of two that are both moved forward to one minute, or both back, the later correction comes last.
- A correction of only a time is refused if it would put someone who has left back in the building tonight, even if they've been withdrawn since. Striking out, putting back even with another time, and correcting who it was or what they did may all do that. On an earlier evening, a departure can be corrected to before its arrival, and then doesn't count.
- A learner sees what has been taken back about them, but not the reason, which may name someone else.

### Learners and their records
- A learner is in one class. If they move or join late, they keep what they've been taught, and have a gap for all else that the class has covered. One who is withdrawn has no gaps, isn't counted, and can still sign in.
- A record's evenings go by the class that the learner was in on each, which is none before they were added and while they're withdrawn. A change of class counts for the whole of its evening, and of several in one evening, the last stands. A lesson that's logged late, or corrected, goes by the evening on which it was taught.
- The sample's learners, and those saved before changes of class were kept, count as having been from the start in the class that they had then. For one who had already withdrawn, that's none.
- An evening is marked Away only if the learner missed a lesson on it, so one with nothing but entries that were taken back has no badge. A record's list of the course calls a gap "To catch up on".
- No two learners, classes or topics share a name, and case, extra spaces and invisible characters don't make one different.
- A topic or a class can be removed only while nothing uses it. Having once had a learner doesn't keep a class.
- The sample can only be loaded into an empty center. Its entries are in the coordinator's name.

### Accounts
- A learner can't be invited at the address of another learner or of one of the staff, and staff can't be invited at a learner's. A learner joins the staff by being given a role under Accounts. Removing a sign-in hides the record from that account at once.
- An account's name has up to 60 characters, and isn't only spaces. It shows on all of that person's entries and on their session.
  - A coordinator can rename any of the staff under Accounts, including themselves and anyone who is "Unnamed", but not an account whose role is learner. That renames no learner.
  - Renaming a learner also renames their account, if it has their name.
  - An account that's given to a learner takes their name, and shows as "Unnamed" once that sign-in is removed. But it keeps its name if it's one of the staff, has logged an entry, or started the session that's open.
  - Giving a staff role to an account with no name asks for one, suggests none, and is refused without it. It's also refused if someone has given the account another name meanwhile.

### The wall display
- Past its limits, it keeps the lamps of people who have a gap before those who haven't, with the classes taking turns, and topics with a lit lamp before the rest, earliest first.
- The session's names come first, then the first group's, and then the other groups' in order. Within a group, the classes take turns. A class with nobody named has no heading.

### Dismissing a class
- "Dismiss the class" asks first. Its question names everyone in the class who is here and not in the side room, and says who is staying there. Both lists are set as it opens. With nobody to log out, the button is disabled.
- The question warns while no lesson of that class counts for tonight. A catch-up isn't one, and nor is sitting in on another class's lesson. The warning doesn't stop a dismissal.
- Confirming logs ordinary departures, in the tutor's name. It skips anyone who is by then not here, in another class or in the side room. It's refused if that leaves nobody, or if the evening on which the question was opened is over.
- For the rest of the evening, the class's register tells all the staff when it was last dismissed, and whether that was undone. Until it's undone, any tutor is offered Undo.
- Undo's strike-outs have the reason "The dismissal was undone", and include the departures of people who have since come back, moved or withdrawn. It leaves a corrected departure as it was corrected, and any other departure too, so someone who has been logged out again stays out.

### The side room
- A session has one topic, and is started from a group on the side-room screen or the board, but not the wall display. While one is open, even an unfinished one, starting another is refused with its topic.
- Someone can be taken or added only while there's a seat for them. A coordinator can set 1 to 30 seats, and lowering the number turns nobody out.
- The form that starts a session ticks people until the seats are full: first those whose next lesson needs the topic, and within each kind by their first arrival tonight. It skips anyone with a gap for a prerequisite, however far back, and says why. They can still be ticked, or added later.
- The board, the wall display and the side-room screen show the topic, who started it and when, and who is in the room. The register marks those people "In the side room". The board marks the topic so too, and doesn't say "Teach next" of it. In that topic's group, the board and the wall display mark "Waiting" each person who isn't in the room.
- Whoever stops being here, by leaving, a correction or withdrawal, loses their seat at once, and coming back doesn't restore it. That ends their visit, and correcting the log doesn't move its times. Someone whose gap closes stays, and an empty session stays open.
- Finish lists everyone who has been in the session, unless they're now withdrawn, and takes nobody else. It ticks those in the room, and those who went home from it, whom it marks. Someone whose Left was undone is listed unticked, even if they go home later. Of several visits, the last decides.
- Cancel asks first. Correcting a session's catch-up doesn't reopen it.
- Once its evening is over, a session has nobody in the room and takes nobody. It shows as unfinished, with its date, and the board treats its topic like any other. Those who still had a seat count as having gone home from it.
