#!/usr/bin/env python3
"""Opens data from before staff had to have a name, and names a volunteer who has none.

The server of commit 21174fd saved unnamed.tar.gz. Priya Nair's sign-in was removed, and that account
was made a volunteer and logged entry 1.
"""
import pathlib
import shutil

from client import running_server

shutil.unpack_archive(pathlib.Path(__file__).with_name("unnamed.tar.gz"))
with running_server() as coordinator:
    [volunteer] = [it for it in coordinator.call("people/list") if it["role"] == "volunteer"]
    assert volunteer["name"] == coordinator.call("logbook/history", number=1)["line"]["author"] == "Unnamed"

    coordinator.call("people/rename", id=volunteer["id"], change={"was": None, "now": "P. Nair"})
    assert coordinator.call("logbook/history", number=1)["line"]["author"] == "P. Nair"
    assert [it["details"]["name"] for it in coordinator.call("learners/list")] == ["Priya Nair"]
