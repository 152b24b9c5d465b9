import test_tabs { css }
import server/scenarios { wait }
import ./example { busy_night }
import ./main { play }

with scenarios, test_tabs

test "services are drawn with the worst first, and with each path and link as it is now" {
  play(() => {
    team = busy_night()
    tab = team.bo.open_tab("/services")
    expect tab.texts(css(".service h3"))
      == ["Ambulance dispatch", "Rail signaling", "Harbor radio", "Mersey Studios", "Pennine Bank"]
    expect tab.texts(css(".service .badge")) == [
      "On its last path", "On its last path", "Only one path", "2 of 2 paths up", "2 of 2 paths up",
    ]

    tab.type("Find a service", "yrk-hul")
    expect tab.texts(css(".rung p"))
      == ["Direct is down for J-3", "Via York is down for J-1", "Via Sheffield is up"]
    expect tab.texts(css(".hop.is-down")) == ["LDS-HUL", "LDS-YRK"]
    expect tab.texts(css(".hop.is-up")) == ["YRK-HUL", "LDS-SHF", "SHF-HUL"]

    team.finish(3)
    wait(3s)
    expect tab.texts(css(".service .badge")) == ["2 of 3 paths up"]
  })
}
