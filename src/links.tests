import test_tabs { css }
import server/scenarios
import ./account { signed_in }
import ./main { play }
import ./people { invited }

with scenarios

test "a lead adds links, which are listed by name, but not the same name twice" with test_tabs {
  play(() => {
    tab = signed_in("lead").open_tab("/links")
    expect tab.is_visible("There are no links yet.")
    for name in ["York-Hull", "Leeds-York", " leeds - YORK"] {
      tab.type("Name", name)
      tab.click("Add link")
    }

    expect tab.texts(css("td .link-name")) == ["Leeds-York", "York-Hull"]
    expect tab.is_visible("There's already a link called Leeds-York.")
  })
}

test "only a lead can add a link" {
  play(() => {
    expect invited("ann").0.send(Server.links.add(Link { name: "Leeds-York" })) fails e
      and e.message == "Only an operations lead can change links and services."
  })
}
