// Every way of giving something a name, against characters that a reader can't see.
import calls { Edit }
import unicode
import server/scenarios
import ../share/network { Link, Path, Service }
import ./links
import ./main { play }
import ./services
import ./team { Team }
import ./users { id_of }
import ./people

with scenarios

// `taken` is a name that another of its kind has.
table Naming | taken: Str {
  rename     | "ann"
  invitation | "ann"
  link       | "A"
  service    | "Bank"
  path       | "via A"
}

fn give_name(team: Team, naming: Naming, name: Str) {
  paths = team.service("Clinic", ["A"]).paths
  match naming {
    :rename =>
      _ = team.lead.send(Server.people.rename(id_of(team.lead, "bo"), Edit.of("bo", Text(name))))
    :invitation => team.lead.send(Server.people.invite(name, "cy@example.com", :engineer))
    :link => _ = team.lead.send(Server.links.add(Link { name }))
    :service => _ = team.lead.send(Server.services.add(Service { name, paths }))
    :path => {
      spare = Path { id: 9, name, links: team.ids("B") }
      _ = team.lead.send(Server.services.add(Service { name: "Clinic", paths: paths + [spare] }))
    }
  }
}

// Those below U+10000 that Unicode calls controls, spaces or ignorable, and the five others that
// Chromium was found to draw with no ink.
fn unseen_characters() -> List<Text> {
  var found: List<Text> = ["\u{2800}", "\u{fff9}", "\u{fffa}", "\u{fffb}", "\u{fffc}"]
  for code in 0..0x10000 {
    char = Char.of(code) else continue
    if unicode.category(char) is :control or char.is_space() or unicode.is_default_ignorable(char) {
      found.push("{char}")
    }
  }

  found
}

fn expect_refused(team: Team, naming: Naming, name: Str) {
  expect give_name(team, naming, name) fails e and e.kind is :invalid
}

test "no unseen character makes a name, or a second copy of one" {
  set_time_limit(5m)
  play(() => {
    (team, naming) = (Team(), each(Naming.all))
    _ = team.add_service("Bank", ["A"])
    for unseen in unseen_characters() {
      expect_refused(team, naming, "{naming.taken}{unseen}")

      // Its type refuses a blank.
      if not unseen.is_blank() { expect_refused(team, naming, unseen) }
    }
  })
}

test "no name is drawn in another order than it's spelled in" {
  play(() => {
    (team, naming) = (Team(), each(Naming.all))
    for turn in "\u{202a}\u{202b}\u{202d}\u{202e}\u{2066}\u{2067}\u{2068}".chars {
      expect_refused(team, naming, "{turn}nna")
    }
  })
}

test "a name can be in any script, and have the joiners and marks that it needs" {
  play(() => {
    name: Text = each("Zoë O’Neil", "李明", "علی\u{200c}رضا", "דנה\u{200f} 2", "Ops ☎\u{fe0f}")
    team = Team()
    naming = each(Naming.all)
    expect give_name(team, naming, name) succeeds
  })
}
