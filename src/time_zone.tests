import test_tabs { css }
import server/scenarios
import ./account { signed_in }
import ./main { play }

test "a coordinator sets the time zone, but only to a real one" with scenarios, test_tabs {
  play(() => {
    admin = signed_in("admin")
    tab = admin.open_tab("/setup/time-zone")
    tab.type("The center's time zone", "Chicago")
    tab.click("Save")
    expect tab.has_text(css("form"), "That isn't a time zone.")
    tab.type("The center's time zone", "America/Chicago")
    tab.click("Save")
    expect admin.send(Server.time_zone.name()) == "America/Chicago"
    expect tab.has_text(css(".alert"), "The center is on America/Chicago time")
  })
}
