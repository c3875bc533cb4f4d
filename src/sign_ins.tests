import tasks
import test_tabs { css }
import server/scenarios { anonymous, becomes_true, checkpoint }
import ./account { mailed_code, signed_in }
import ./helpers { at_center }
import ./logbook
import ./people { invited }
import ./reset
import ./learners
import ./teaching

test "an invited learner sees their own gaps go, and nothing of anyone else"
    with scenarios, test_tabs {
  at_center(center => {
    center.start_evening()
    (office, since) = (center.admin.open_tab("/learners/{center.learner["Bo"]}"), checkpoint())
    office.type("Their email", "bo@example.com")
    office.click("Invite")
    anonymous().send(Server.reset.set_password(mailed_code("bo", since), "a-password"))

    tab = signed_in("bo").open_tab("/")
    expect tab.texts(css(".to-catch-up strong")) == ["Division", "Money"]
    _ = center.catch_up("Division", ["Bo", "Ed"])
    expect becomes_true(5s, () => tab.texts(css(".to-catch-up strong")) == ["Money"])
    expect tab.is_visible("Caught up on Division") and not tab.screen().contains("Ed")

    tab.visit(
      each(
        "/board",
        "/display",
        "/register",
        "/side-room",
        "/side-room/1/start",
        "/log",
        "/log/1",
        "/learners",
      )
    )
    expect tab.is_visible("That's only for the center's staff.")
  })
}

test "an address can't be given to two learners, or be one of the staff's" with scenarios {
  at_center(center => {
    _ = center.sign_in("Ann")
    (name, email, reason) = each(
      ("Bo", "ANN@example.com", "Another learner signs in with that address."),
      ("Bo", "tina@example.com", "That address belongs to one of the staff."),
      ("Ann", "other@example.com", "Ann already has a sign-in. Remove that first."),
    )

    expect center.admin.send(Server.sign_ins.invite(center.learner[name], email)) fails e
      and e.message == reason
  })
}

test "a sign-in that's removed sees nothing, until it's given to the right learner"
    with scenarios, test_tabs {
  at_center(center => {
    (admin, tab) = (center.admin, center.sign_in("Ann").open_tab("/"))
    office = admin.open_tab("/learners/{center.learner["Ann"]}")
    office.click("Remove sign-in")
    office.click("Remove it")
    expect becomes_true(5s, () => not tab.screen().contains("Ann"))

    admin.send(Server.sign_ins.invite(center.learner["Bo"], "ann@example.com"))
    expect becomes_true(5s, () => tab.is_visible("Hello, Bo"))
  })
}

test "a learner can be invited afresh once their invitation is withdrawn" with scenarios {
  at_center(center => {
    (admin, ann) = (center.admin, center.learner["Ann"])
    admin.send(Server.sign_ins.invite(ann, "typo@example.com"))
    invitee = copy (admin.send(Server.people.list()).first_where(it => it.is_invited) else never)
    admin.send(Server.people.withdraw(invitee.id))
    expect center.sign_in("Ann").send(Server.account.my_record())?.name == "Ann"
  })
}

test "a learner's new name reaches their account, which stays theirs" with scenarios {
  at_center(center => {
    ann = center.sign_in("Ann")
    listed = copy center.admin.send(Server.learners.list())[0]
    renamed = learners.LearnerDetails { ..listed.details, name: "Anna" }
    _ = center.admin.send(Server.learners.update(listed.id, calls.Edit.of(listed.details, renamed)))
    expect ann.send(Server.account.me()).name == "Anna"
    expect ann.send(Server.account.my_record())?.name == "Anna"
  })
}

test "of two learners who are invited at one address at once, only one gets it" with scenarios {
  at_center(center => {
    simulate(only: [], () => {
      (admin, ids) = (center.admin, [center.learner["Ann"], center.learner["Bo"]])
      replies =
        tasks.map_index(2, i => admin.post_call(Server.sign_ins.invite(ids[i], "home@example.com")))
      expect replies.count(it => it.contains("Another learner signs in with that address.")) == 1
      for i, id in ids {
        expect (admin.send(Server.sign_ins.of_learner(id)) is not none)
          == (replies[i].status() == 200)
      }

      expect replies.count(it => it.status() == 200) == 1
    })
  })
}

test "staff can't be invited at the address of a learner who hasn't accepted yet" with scenarios {
  at_center(center => {
    (admin, since) = (center.admin, checkpoint())
    admin.send(Server.sign_ins.invite(center.learner["Ann"], "home@example.com"))
    expect admin.send(Server.people.invite("Val", "Home@example.com", :volunteer)) fails e
      and e.message == "That address belongs to a learner."

    anonymous().send(Server.reset.set_password(mailed_code("home", since), "a-password"))
    expect signed_in("home").send(Server.learners.list()) fails e and e.kind is :forbidden
  })
}

test "the log still names a volunteer whose account is given to a learner, and taken back"
    with scenarios {
  at_center(center => {
    (admin, bo, (val, id)) = (center.admin, center.learner["Bo"], invited("val", :volunteer))
    _ = val.send(Server.teaching.log_catch_up(center.topic["Money"], [center.learner["Ann"]]))
    admin.send(Server.people.set_role(id, :learner))
    admin.send(Server.sign_ins.invite(bo, "val@example.com"))
    expect admin.send(Server.logbook.history(1)).line.author == "val"

    admin.send(
      Server.sign_ins.remove(Seen.of(admin.send(Server.sign_ins.of_learner(bo)) else never))
    )
    expect admin.send(Server.logbook.history(1)).line.author == "val"
  })
}
