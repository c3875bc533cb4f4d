import test_tabs { css }
import server/scenarios
import ./account { signed_in }
import ./main { play }

test "a coordinator adds, edits and removes classes, with no name twice" with scenarios, test_tabs {
  play(() => {
    tab = signed_in("admin").open_tab("/setup/classes")
    for name in ["Oak", "Elm", "oak "] {
      tab.type("New class", name)
      tab.type("Its room", "Hall")
      tab.click("Add class")
    }

    expect tab.is_visible("There's already a class with that name.")
    tab.click("Edit Oak")
    tab.type("Room", "Room 2")
    tab.click("Save")
    expect tab.texts(css(".list strong")) == ["Elm", "Oak"]
    expect tab.texts(css(".list small")) == ["Hall", "Room 2"]

    tab.click("Remove Elm")
    tab.click("Remove it")
    expect tab.texts(css(".list strong")) == ["Oak"]
  })
}
