import test_tabs { css }
import server/scenarios
import ./account { signed_in }
import ./main { play }
import ./topics
import ./learners

test "the sample fills an empty center, once" with scenarios, test_tabs {
  play(() => {
    admin = signed_in("admin")
    tab = admin.open_tab("/")
    tab.click("Load the sample evening")
    tab.click("Load it")
    tab.click("Register")
    expect tab.texts(css("[role=tab]")) == ["Ash 5 of 7", "Elm 5 of 7", "Oak 6 of 7"]
    expect admin.send(Server.sample.load(true)) fails e
      and e.message == "The sample can only be loaded into an empty center."
  })
}

test "a real center can take the course without the made-up people" with scenarios {
  play(() => {
    admin = signed_in("admin")
    admin.send(Server.sample.load(false, "Europe/London"))
    expect admin.send(Server.topics.list()).size == 14
    expect admin.send(Server.learners.list()).is_empty()
    expect admin.send(Server.time_zone.name()) == "Europe/London"
  })
}
