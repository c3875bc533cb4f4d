#!/usr/bin/env python3
"""Gives the built server a large center's year of teaching, and checks the replies and their speed."""
import time

from client import running_server

CLASSES, CLASS_SIZE, TOPICS, REPEATS = 10, 20, 40, 5


def add_class(user, name, topics):
    """Everyone arrives, and each topic has been missed by one of them."""
    class_id = user.call("classes/add", details={"name": name, "room": "Hall"})
    members = [
        user.call("learners/add", details={"name": f"{name}, seat {seat}", "class_id": class_id})
        for seat in range(CLASS_SIZE)
    ]
    for member in members:
        user.call("register/arrive", id=member)
    for position, topic in list(enumerate(topics)) * REPEATS:
        taught = [member for member in members if member != members[position % CLASS_SIZE]]
        user.call("teaching/log_lesson", class_id=class_id, topic_id=topic, learner_ids=taught)
    return class_id, members


def timed(user, export, **arguments):
    started = time.monotonic()
    reply = user.call(export, **arguments)
    seconds = time.monotonic() - started
    print(f"{export} took {seconds * 1000:.0f} ms.")
    assert seconds < 2, "a screen asks again every two seconds"
    return reply


def check_board(user):
    board = timed(user, "board/tonight")
    assert board["present"] == CLASSES * CLASS_SIZE
    assert [group["size"] for group in board["suggestions"]] == [CLASSES] * TOPICS
    assert len(timed(user, "side_room/missed_topics")) == TOPICS


def check_full_room(user, classes):
    """A new topic is missed by nearly everyone, and 30 of them go to the side room for it."""
    topic = user.call("topics/add", details={"title": "Missed", "needs": []})
    for class_id, members in classes:
        user.call("teaching/log_lesson", class_id=class_id, topic_id=topic, learner_ids=members[:1])
    user.call("seats/update", change={"was": 6, "now": 30})
    picks = timed(user, "side_room/group", topic_id=topic)["first_picks"]
    assert picks == [member for _, members in classes for member in members[1:]][:30]

    session = timed(user, "sessions/start", topic_id=topic, learner_ids=picks)
    timed(user, "sessions/send_back", id=session, learner_id=picks[0])
    timed(user, "sessions/add", id=session, learner_id=picks[0])
    timed(user, "register/leave", id=picks[1])
    assert len(timed(user, "side_room/who_is_in")) == 29
    assert len(timed(user, "board/tonight")["session"]["occupants"]) == 29
    rows = [row for sheet in timed(user, "register/tonight")["sheets"] for row in sheet["rows"]]
    assert sum(row["is_in_side_room"] for row in rows) == 29
    assert len(timed(user, "side_room/current")["attendees"]) == 30
    timed(user, "sessions/finish", id=session, learner_ids=picks)
    assert user.call("board/tonight")["closed_gaps"] == 30


def check_going_home(user, classes):
    for _, members in classes:
        for member in members:
            user.call("register/leave", id=member)
    board = timed(user, "board/tonight")
    assert board["present"] == 0

    class_id, members = classes[-1]
    assert sorted(timed(user, "teaching/who_came", class_id=class_id, evening=board["evening"])) == members
    assert timed(user, "learners/record_of", id=members[-1])["evenings"][0]["was_here"]


def check_dismissal(user, class_id):
    """The whole center comes back as one class, which is dismissed, and then that's undone."""
    learners = user.call("learners/list")
    for learner in learners:
        change = {"was": learner["details"], "now": {**learner["details"], "class_id": class_id}}
        user.call("learners/update", id=learner["id"], change=change)
        user.call("register/arrive", id=learner["id"], is_back=True)

    evening, named = user.call("register/tonight")["evening"], [learner["id"] for learner in learners]
    dismissal = timed(user, "dismissals/dismiss", class_id=class_id, evening=evening, named=named)
    assert timed(user, "board/tonight")["present"] == 0
    timed(user, "dismissals/undo", class_id=class_id, id=dismissal)
    assert timed(user, "board/tonight")["present"] == CLASSES * CLASS_SIZE
    assert timed(user, "register/tonight")["sheets"][0]["dismissal"]["is_undone"]


def check_new_zone(user, class_id, zone):
    """Everyone is logged in and dismissed under another date, and stays out when it's put back."""
    other = "Etc/GMT-14" if time.gmtime().tm_hour >= 11 else "Etc/GMT+12"  # Neither is near midnight.
    user.call("time_zone/update", change={"was": zone, "now": other})
    named = [learner["id"] for learner in user.call("learners/list")]
    for learner in named:
        user.call("register/arrive", id=learner, is_back=True)

    user.call("dismissals/dismiss", class_id=class_id, evening=user.call("register/tonight")["evening"], named=named)
    timed(user, "time_zone/update", change={"was": other, "now": zone})
    assert timed(user, "board/tonight")["present"] == 0
    assert all("left" in row["whereabouts"] for row in timed(user, "register/tonight")["sheets"][0]["rows"])


with running_server() as coordinator:
    # The building empties at midnight, so this picks a zone where it's about noon.
    zone = f"Etc/GMT{time.gmtime().tm_hour - 12:+d}"
    coordinator.call("sample/load", with_people=False, zone_name=zone)
    course = [topic["id"] for topic in coordinator.call("topics/list")]
    for number in range(len(course), TOPICS):
        course.append(coordinator.call("topics/add", details={"title": f"Topic {number}", "needs": course[-1:]}))

    # Every class's next lesson is this one, which makes the board follow a long chain of needs.
    coordinator.call("topics/add", details={"title": "Last", "needs": course[-1:]})
    classes = [add_class(coordinator, f"Class {number}", course) for number in range(CLASSES)]
    check_board(coordinator)
    check_full_room(coordinator, classes)
    check_going_home(coordinator, classes)
    check_dismissal(coordinator, classes[0][0])
    check_new_zone(coordinator, classes[0][0], zone)
