// A small network in the north of England, for a lead to try the board with.
import calls
import server/backend { Tx }
import ../share/network { Link, Path, Service, Work }
import ./state { State }

export mutation load(edit db: State, edit tx: Tx) {
  state.check_is_lead(tx)
  if not db.is_blank() {
    fail calls.invalid("The example can only be loaded into a new board.")
  }

  // The board has never had a link, so each one's name is free to be its id.
  for link in links {
    invariant db.builds_on(old db, tx.user_id, tx.now)

    spec so_far = db
    db.add_link(edit tx, link.name, link)
    proof state.steps_add_up(old db, so_far, db, tx.user_id, tx.now)
  }

  for service in services {
    invariant db.builds_on(old db, tx.user_id, tx.now)

    spec so_far = db
    db.add_service(edit tx, tx.new_id(), service)
    proof state.steps_add_up(old db, so_far, db, tx.user_id, tx.now)
  }

  for work in jobs {
    invariant db.builds_on(old db, tx.user_id, tx.now)

    spec so_far = db
    _ = db.add_job(edit tx, work)
    proof state.steps_add_up(old db, so_far, db, tx.user_id, tx.now)
  }
}

const links: List<Link> = [
  Link { name: "LDS-YRK", note: "Leeds to York, 400G" },
  Link { name: "YRK-NCL", note: "York to Newcastle, 400G" },
  Link { name: "LDS-MAN", note: "Leeds to Manchester, 400G" },
  Link { name: "MAN-PRE", note: "Manchester to Preston, 100G" },
  Link { name: "PRE-CAR", note: "Preston to Carlisle, 100G" },
  Link { name: "CAR-NCL", note: "Carlisle to Newcastle, 100G" },
  Link { name: "LDS-SHF", note: "Leeds to Sheffield, 100G" },
  Link { name: "SHF-MAN", note: "Sheffield to Manchester, 100G" },
  Link { name: "SHF-HUL", note: "Sheffield to Hull, 100G" },
  Link { name: "LDS-HUL", note: "Leeds to Hull, 100G" },
  Link { name: "YRK-HUL", note: "York to Hull, 100G" },
  Link { name: "MAN-LIV", note: "Manchester to Liverpool, 100G" },
  Link { name: "PRE-LIV", note: "Preston to Liverpool, 100G" },
  Link { name: "YRK-SCA", note: "York to Scarborough, 10G on poles" },
]

const services: List<Service> = [
  Service {
    name: "Rail signaling",
    note: "Leeds to Newcastle",
    paths: [
      Path { id: 1, name: "East", links: ["LDS-YRK", "YRK-NCL"] },
      Path { id: 2, name: "West", links: ["LDS-MAN", "MAN-PRE", "PRE-CAR", "CAR-NCL"] },
    ],
  },
  Service {
    name: "Ambulance dispatch",
    note: "Leeds to Hull",
    paths: [
      Path { id: 1, name: "Direct", links: ["LDS-HUL"] },
      Path { id: 2, name: "Via York", links: ["LDS-YRK", "YRK-HUL"] },
      Path { id: 3, name: "Via Sheffield", links: ["LDS-SHF", "SHF-HUL"] },
    ],
  },
  Service {
    name: "Pennine Bank",
    note: "Leeds to Manchester",
    paths: [
      Path { id: 1, name: "Direct", links: ["LDS-MAN"] },
      Path { id: 2, name: "Via Sheffield", links: ["LDS-SHF", "SHF-MAN"] },
    ],
  },
  Service {
    name: "Mersey Studios",
    note: "Manchester to Liverpool",
    paths: [
      Path { id: 1, name: "Direct", links: ["MAN-LIV"] },
      Path { id: 2, name: "Via Preston", links: ["MAN-PRE", "PRE-LIV"] },
    ],
  },
  Service {
    name: "Harbor radio",
    note: "York to Scarborough",
    paths: [Path { id: 1, name: "Spur", links: ["YRK-SCA"] }],
  },
]

const jobs: List<Work> = [
  Work {
    title: "Repair splice at Tadcaster",
    links: ["LDS-YRK"],
    minutes: 120,
    notes: "The chamber is in the verge of the A64. Test from both ends before closing it.",
  },
  Work { title: "Replace amplifier at Shap", links: ["PRE-CAR"], minutes: 90 },
  Work { title: "Move duct for roadworks at Selby", links: ["LDS-HUL"], minutes: 240 },
  Work { title: "Swap line card in Sheffield", links: ["LDS-SHF", "SHF-HUL"], minutes: 45 },
  Work { title: "Upgrade Liverpool optics to 400G", links: ["MAN-LIV"], minutes: 60 },
  Work { title: "Clean connectors in York", links: ["LDS-YRK", "YRK-NCL"], minutes: 30 },
  Work { title: "Replace rotten pole at Malton", links: ["YRK-SCA"] },
]
