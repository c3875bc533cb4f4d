// Every member of staff has a name, which a coordinator can change.
import calls { Edit, Seen }
import tasks
import test_tabs { css }
import server/scenarios { TestClient, becomes_true, kill, start }
import ./account
import ./helpers { Center, at_sample_center, invite_learner }
import ./logbook
import ./people { Person }
import ./roll { PersonName }
import ./sessions
import ./sign_ins

fn Center.account(self, name: Str) -> Person {
  copy (@admin.send(Server.people.list()).first_where(it => it.email == "{name}@example.com")
    else never)
}

// Priya Nair accepts a sign-in, which is then removed.
fn former_learner(center: Center) -> TestClient {
  id = center.learner["Priya Nair"]
  priya = invite_learner(center.admin, id, "priya")
  sign_in = center.admin.send(Server.sign_ins.of_learner(id)) else never
  center.admin.send(Server.sign_ins.remove(Seen.of(sign_in)))
  priya
}

test "an account with no name isn't given a staff role" with scenarios {
  at_sample_center(center => {
    priya = former_learner(center)
    expect priya.send(Server.account.my_record()) is none
    expect priya.send(Server.account.me()).name == "Unnamed"

    giving =
      Server.people.set_role(center.account("priya").id, each(:volunteer, :tutor, :coordinator))
    expect center.admin.send(giving) fails e
      and e.message == "That account has no name. Give it one, so that the log can say who it is."
    expect priya.send(Server.account.me()).role == :learner
  })
}

test "giving such an account a role asks for a name, which can be changed later"
    with scenarios, test_tabs {
  at_sample_center(center => {
    (priya, office) = (former_learner(center), center.admin.open_tab("/setup/accounts"))
    expect not priya.open_tab("/").screen().contains("Priya")
    office.click("Change priya@example.com")
    office.click("Make volunteer")
    expect office.value("Name") == ""
    for wrong in ["", "   ", "a".repeat(61)] {
      office.type("Name", wrong)
      office.click("Make them a volunteer")
      expect office.count(css("dialog .field-error")) == 1
      expect center.account("priya").role == :learner
    }

    office.type("Name", "Priya N")
    office.click("Make them a volunteer")
    expect priya.send(Server.account.me()) == account.Me { name: "Priya N", role: :volunteer }

    (amina, grace) = (center.ids(["Amina Yusuf"]), center.ids(["Grace Okafor"]))
    session = priya.send(Server.sessions.start(center.topic["Dividing"], amina))
    catch_up = priya.send(Server.sessions.finish(session, amina))
    _ = priya.send(Server.sessions.start(center.topic["Fractions"], grace))
    wall = center.tina.open_tab("/display")
    expect wall.is_visible("Started by Priya N at 7:00 PM")

    office.click("Change priya@example.com")
    office.click("Rename")
    expect office.value("Name") == "Priya N"
    office.type("Name", "P. Nair")
    office.click("Save")
    if each(false, true) {
      kill()
      start([])
      wall.reload()
    }

    expect becomes_true(5s, () => wall.is_visible("Started by P. Nair at 7:00 PM"))
    expect center.tina.send(Server.logbook.history(catch_up)).line.author == "P. Nair"
    expect center.record_of("Priya Nair").name == "Priya Nair"
  })
}

test "a coordinator can rename themselves, and do nothing else to their own account"
    with scenarios, test_tabs {
  at_sample_center(center => {
    office = center.admin.open_tab("/setup/accounts")
    office.click("Change admin@example.com")
    expect office.texts(css("[role=menuitem]")) == ["Rename"]
    office.click("Rename")
    office.type("Name", "   ")
    office.click("Save")
    expect center.account("admin").name == "Coordinator"

    office.type("Name", "Maya Lind")
    office.click("Save")
    expect center.tina.send(Server.logbook.page()).lines.all(it => it.author == "Maya Lind")
    expect center.tina.send(Server.logbook.history(1)).line.author == "Maya Lind"
  })
}

fn renaming(person: Person, name: PersonName?) -> Edit<PersonName?> {
  Edit.of(person.given_name, name)
}

test "a tutor can rename nobody, and a coordinator only the staff" with scenarios {
  at_sample_center(center => {
    _ = former_learner(center)
    (tina, priya) = (center.account("tina"), center.account("priya"))
    before = center.admin.send(Server.people.list())
    for person in before {
      expect center.tina.send(Server.people.rename(person.id, renaming(person, "Jo"))) fails e
        and e.kind is :forbidden
    }

    expect center.admin.send(Server.people.rename(priya.id, renaming(priya, "Jo"))) fails e
      and e.message == "That isn't one of the staff. A learner is renamed under Learners."
    expect center.admin.send(Server.people.rename(tina.id, renaming(tina, none))) fails e
      and e.message == "Enter a name of up to 60 characters."
    expect center.admin.send(Server.people.list()) == before
  })
}

test "two of the staff can share a name" with scenarios {
  at_sample_center(center => {
    tina = center.account("tina")
    _ = center.admin.send(Server.people.rename(tina.id, renaming(tina, "Coordinator")))
    expect center.admin.send(Server.people.list()).count(it => it.name == "Coordinator") == 2
  })
}

test "renaming a volunteer who is a learner too leaves the learner's name" with scenarios {
  at_sample_center(center => {
    priya = invite_learner(center.admin, center.learner["Priya Nair"], "priya")
    person = center.account("priya")
    center.admin.send(Server.people.set_role(person.id, :volunteer))
    _ = center.admin.send(Server.people.rename(person.id, renaming(person, "P. Nair")))
    expect priya.send(Server.account.me()).name == "P. Nair"
    expect priya.send(Server.account.my_record())?.name == "Priya Nair"
  })
}

test "of two names that are given to an account at once, one is refused" with scenarios {
  at_sample_center(center => {
    _ = former_learner(center)
    (priya, tina) = (center.account("priya"), center.account("tina"))
    names: List<PersonName> = ["Jo", "Max"]
    is_new = each(true, false)
    simulate(only: [], () => {
      replies = tasks.map_index(2, i => if is_new {
        center.admin.post_call(Server.people.set_role(priya.id, :volunteer, names[i]))
      } else {
        center.admin.post_call(Server.people.rename(tina.id, renaming(tina, names[i])))
      })

      saved = center.account(if is_new { "priya" } else { "tina" }).name
      expect names.has(saved)
        and replies.map(it => it.status() == 200) == names.map(it => it == saved)
    })
  })
}
