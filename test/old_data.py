#!/usr/bin/env python3
"""Opens data from before there was an earliest evening, and puts its lessons right.

It's also from before the side room had seats or sessions, and before a class could be dismissed.

The server of commit 2ced27e saved year_27.tar.gz. It has one topic, class and learner, and entries 1
and 2 are lessons on 0027-01-05.
"""
import pathlib
import shutil

from client import running_server

shutil.unpack_archive(pathlib.Path(__file__).with_name("year_27.tar.gz"))
with running_server() as coordinator:
    assert coordinator.call("seats/count") == 6
    assert coordinator.call("side_room/current") is None
    assert [sheet.get("dismissal") for sheet in coordinator.call("register/tonight")["sheets"]] == [None]

    facts = coordinator.call("logbook/history", number=1)["facts"]["teaching"]
    assert facts["evening"] == "0027-01-05"
    coordinator.call("corrections/strike_out", number=1, reason="Logged twice")
    coordinator.call("corrections/correct_teaching", number=2, facts={**facts, "evening": "2027-01-05"}, reason="A slip")

    evenings = coordinator.call("learners/record_of", id=facts["learner_ids"][0])["evenings"]
    assert [(it["date"], it["was_here"]) for it in evenings] == [("2027-01-05", True), ("0027-01-05", False)]
