// old_data/ has a store that an earlier release saved, so it can't be made again from this code.
// In it, the lead loaded the example, Ann started J-1, and the lead added Clinic and edited Mersey
// Studios.
import calls { Seen }
import test_tabs { css }
import server/scenarios { TestClient, anonymous, checkpoint }
import ../share/network { Fault, Work }
import ./faults
import ./jobs
import ./main { play_with_files }
import ./reset
import ./screens { lanes }
import ./services
import ./users { mailed_code, renaming, signed_in }
import ./board

with scenarios, test_tabs

const state_0: [u8] = embed "old_data/state.0"
const state_1: [u8] = embed "old_data/state.1"
const state_end: [u8] = embed "old_data/state.end"

fn play_on_old_data(scene: fn()) {
  files: [(Str, [u8])] = [
    ("data/state.0", state_0),
    ("data/state.1", state_1),
    ("data/state.end", state_end),
  ]
  play_with_files(files, scene)
}

// A scene doesn't hash passwords as the real server did, so each person chooses theirs again.
fn returning(name: Str) -> TestClient {
  since = checkpoint()
  anonymous().send(Server.reset.send_link("{name}@example.com"))
  anonymous().send(Server.reset.set_password(mailed_code(name, since), "a-password"))
  signed_in(name)
}

test "an old service with a false spare opens, and counts as it did" {
  play_on_old_data(() => {
    ann = returning("ann")
    tab = ann.open_tab("/services?search=Clinic")
    expect tab.texts(css(".service .badge")) == ["2 of 3 paths up"]
    expect tab.texts(css(".rung p"))
      == ["Direct is up", "Long way is up", "Via York is down for J-1"]

    tab.visit("/jobs/{ann.send(Server.jobs.add(Work { title: "Dig", links: ["LDS-MAN"] }))}")
    expect tab.is_visible("Would cut off Clinic.") and not tab.is_visible("Start J-8")
  })
}

test "an old service with a false spare has to be mended at its next edit" {
  play_on_old_data(() => {
    tab = returning("lead").open_tab("/services")
    tab.click("Edit Clinic")
    tab.type("Description (optional)", "Gold")
    tab.click("Save")
    expect tab.has_text(css("form"), "Long way has all the links of Direct, so it isn't a spare.")

    tab.click("Remove path 2")
    tab.click("Save")
    tab.type("Find a service", "Clinic")
    expect tab.texts(css(".service .badge")) == ["On its last path"]
  })
}

test "an old service with a false spare holds up a replacement of its links, and no other" {
  play_on_old_data(() => {
    lead = returning("lead")
    network = lead.send(Server.board.current()).network
    (on_clinic, elsewhere) = (network.services_using("LDS-YRK"), network.services_using("YRK-SCA"))
    expect lead.send(Server.services.replace_link("LDS-YRK", "YRK-SCA", Seen.of(on_clinic))) fails e
      and e.message.starts_with("Clinic can't be saved with YRK-SCA: Long way has all the links")
    lead.send(Server.services.replace_link("YRK-SCA", "YRK-HUL", Seen.of(elsewhere)))
  })
}

test "an old line of the log shows its person's present name, and no service as it was" {
  play_on_old_data(() => {
    lead = returning("lead")
    tab = lead.open_tab("/log")
    expect tab.texts(css(".entries p"))[2] == "Ann started J-1 Repair splice at Tadcaster"
    expect tab.is_visible("Lead edited the service Mersey Studios")
    expect tab.count(css(".entries summary")) == 0
    _ = lead.send(renaming("ann", "Ann Lee"))
    tab.reload()
    expect tab.texts(css(".entries p"))[2] == "Ann Lee started J-1 Repair splice at Tadcaster"
  })
}

// The last release that had no faults saved this one, and only the zeros at its end are cut short.
// The lead loaded the example, and Ann started J-1.
const before_faults_0: [u8] = embed "old_data/before_faults/state.0"
const before_faults_1: [u8] = embed "old_data/before_faults/state.1"
const before_faults_end: [u8] = embed "old_data/before_faults/state.end"

test "data from before there were faults opens with the same board and log" {
  files: [(Str, [u8])] = [
    ("data/state.0", before_faults_0),
    ("data/state.1", before_faults_1),
    ("data/state.end", before_faults_end),
  ]

  play_with_files(files, () => {
    ann = returning("ann")
    tab = ann.open_tab("/")
    expect tab.count(css("#outages, #faults")) == 0
    expect tab.is_visible("5 of 5 services up · 1 of 14 links down")
    expect lanes(tab) == ["J-1", "J-3 J-4 J-5 J-6", "J-2 J-7"] and tab.is_visible("Run by Ann")

    tab.visit("/log")
    lines = tab.texts(css(".entries p"))
    expect lines.size == 27 and lines[0] == "Ann started J-1 Repair splice at Tadcaster"
    expect lines[8] == "Lead added the service Harbor radio"
    expect lines[26] == "Lead added the link LDS-YRK"

    _ = ann.send(Server.faults.report(Fault { title: "Cut", links: ["PRE-CAR"] }))
    tab.visit("/")
    expect tab.texts(css("#faults h3")) == ["F-1 Cut"]
  })
}
