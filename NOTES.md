# Notes

## Open questions for the owner
- **Does a lesson depend on the prerequisites of its prerequisites?** We take it that it does. If Percentages needs Fractions, and Fractions needs Division, a gap in Division goes first too.
- **Whose next lesson puts a topic first?** That of someone who is here and missed the topic. One such person is enough to put it above a larger group that nobody's next lesson needs.
- **What is a class's next lesson?** The topic that a tutor has chosen for it, until that's covered. Otherwise it's the first topic of the course that the class hasn't covered.
- **Must a learner ever be erased?** Nothing leaves the log, so someone who stops coming is withdrawn, and can be renamed, but can't be deleted.

## Rules that always hold
Who may see and do what. Each role may also do all that the one above it may, apart from having a learner's record.

| Person | May |
|-|-|
| A visitor | Sign in, or ask for a link to reset a password. Nobody joins without an invitation |
| A learner | See their own attendance and gaps, and nothing about any other learner |
| A volunteer | See the board, the log and the learners. Log catch-up sessions, and correct their own |
| A tutor | Log arrivals, departures and lessons for any class, correct any entry, and choose a class's next lesson |
| A coordinator | Change the course, the classes, the learners and the time zone. See email addresses, invite people and give roles |

- A learner has a gap exactly when their class has covered a topic and no entry shows them receiving it.
- The board ranks topics by how many people in the building missed them, across all classes, and puts first any topic that one of those people's next lesson depends on.
- Nobody is suggested for a catch-up who has gone home, or who has already had the topic.
- Two tutors logging the same arrival count one person.
- No entry is ever changed or removed. A correction is a new entry, the original stays visible, and only the correction counts.
- An entry is corrected at most once. After that, it's the correction that can be corrected.
- Every entry says who logged it and when, and nothing is logged for a time that hasn't come yet.
- An entry never names a learner, a class or a topic that doesn't exist.
- A topic comes after everything that it needs, so prerequisites never go round in a circle.
- An account belongs to at most one learner.
