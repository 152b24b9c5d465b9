import ./samples { fault_on, letters, service_with, work_on }

test "a link stays down until every job on it has finished" {
  var network = Network {}
  network.running[1] = work_on("ab")
  network.running[2] = work_on("bc")
  expect network.causes_on(["b"]) == [:job(1), :job(2)]

  _ = network.running.swap_remove(1)
  expect network.down_links() == Set.of(letters("bc"))
  _ = network.running.swap_remove(2)
  expect network.down_links().size == 0
}

test "a job and a fault with the same number each keep a link down for the other" {
  var network = Network {}
  network.running[1] = work_on("ab")
  network.faults[1] = fault_on("bc")
  expect network.down_links() == Set.of(letters("abc"))
  expect network.causes_on(["b"]) == [:job(1), :fault(1)]
  expect network.handback(:job(1), letters("ab")) == Handback { freed: ["a"], held: ["b"] }
  expect network.handback(:fault(1), letters("bc")) == Handback { freed: ["c"], held: ["b"] }
}

test "only a cause that has a path down by itself would bring a service back" {
  var network = Network {}
  network.services["bank"] = service_with("Bank", ["ab", "cd"])
  network.services["zoo"] = service_with("Zoo", ["c", "z"])
  network.running[1] = work_on("a")
  network.faults[1] = fault_on("b")
  network.faults[2] = fault_on("cd")
  expect network.outages().keys() == ["bank"]
  expect network.brought_back_by(:fault(2)) == ["Bank"]
  expect network.brought_back_by(each(:job(1), :job(2), :fault(1))) == []
}

fn health_of(paths: [Str], down: Str) -> Health {
  service_with("Bank", paths).health(Set.of(letters(down)))
}

test "a service's health goes by its whole paths" {
  expect health_of(["ab", "cd", "e"], "z") == :all_up
  expect health_of(["ab", "cd", "e"], "ab") == :reduced
  expect health_of(["ab", "cd", "e"], "ad") == :last_path
  expect health_of(["ab", "cd", "e"], "ade") == :cut_off
  expect health_of(["ab", "ac"], "a") == :cut_off
  expect health_of(["ab"], "") == :only_path
  expect health_of(["ab"], "b") == :cut_off
}

fn after_replacing(paths: [Str], old_link: Text, new_link: Text) -> List<Text> {
  service_with("Bank", paths)
    .with_link_replaced(old_link, new_link).paths
    .map(it => it.links.join(""))
}

test "a new link takes the old one's position, unless the path has it already" {
  expect after_replacing(["abc", "bd", "eb", "f"], "b", "x") == ["axc", "xd", "ex", "f"]
  expect after_replacing(["bax", "xcb", "bd", "ex"], "b", "x") == ["ax", "xc", "xd", "ex"]
}

// Two letters are few enough that names keep turning up in other names and descriptions.
type Letter = a | b
type Word = List<Letter> where 1 <= it.size <= 4

fn spelled(word: Word) -> Text { word.map(letter => Text(letter.name)).join("") }

// A picker shows only the first of the matches, so this is what puts every link within reach.
test "typing a link's name finds it first, and misses no other match" (drawn: List<(Word, Word)>) {
  var network = Network {}
  for (name, note) in drawn {
    network.links[spelled(name)] = Link { name: " {spelled(name)} ", note: spelled(note) }
  }

  for id, _ in network.links {
    found = network.find_links("{id.upper_ascii()} ")
    expect found.first() == id
    expect found.size
      == network.links.count((other, it) => other.contains(id) or it.note.contains(id))
  }
}
