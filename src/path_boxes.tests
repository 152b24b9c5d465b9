// Rule 25, whatever a lead does in a service's form. This goes only by what the form shows just
// before each step, so it doesn't matter how a link or a text came to be there.
import calls { Edit }
import test_tabs { BrowserTab, css }
import server/scenarios { wait }
import ../share/network { Service }
import ./main { play }
import ./screens { not_added, pick, problems }
import ./services
import ./team { Team }

with scenarios, test_tabs

// A is on the first path from the start, so its list doesn't offer that.
table Typed | text: Str {
  link      | "C"
  chosen    | "A"
  unknown   | "Z"
  padded    | " d "
  spaces    | "  "
  nothing   | ""
}

type Key = enter | escape | tab | backspace | down
type Row = Int where 0 <= it <= 2

type Step =
  | type_in(Row, Typed)
  | paste_in(Row, Typed)
  | press_in(Row, Key)
  | add_path
  | remove_path(Row)
  | reload
  | edit_elsewhere
  | click_save
  | enter_in_name

type Steps = List<Step> where it.size <= 10

data ShownPath { links: Text, typed: Text }

fn shown_paths(tab: BrowserTab) -> List<ShownPath> {
  List.filled_by(tab.count(css(".path-fields")), i => {
    label = "Links of path {i + 1}"
    chips = tab.texts(css(".path-links:has([aria-label='{label}']) .chip"))
    ShownPath { links: chips.join(" ").replace(" ×", ""), typed: tab.value(label) }
  })
}

fn take_step(team: Team, tab: BrowserTab, step: Step, paths: Int) {
  match step {
    :type_in(row, typed) => tab.type("Links of path {row % paths + 1}", typed.text)
    :paste_in(row, typed) => tab.paste("Links of path {row % paths + 1}", typed.text)
    :press_in(row, key) => tab.press_in("Links of path {row % paths + 1}", key.name)
    :add_path => tab.press_in("Add a path", "enter")
    :remove_path(row) => if paths > 1 { tab.press_in("Remove path {row % paths + 1}", "enter") }
    :reload => {
      wait(2s)
      tab.reload()
    }
    :edit_elsewhere => {
      for id, was in team.network().services {
        now = Service { ..was, note: "{was.note}!" }
        _ = team.lead.send(Server.services.update(id, Edit.of(was, now)))
      }

      wait(3s)
    }
    :click_save => {
      tab.focus("Name")  // This closes any list that's over the button.
      tab.click(css("form footer .primary"))
    }
    :enter_in_name => tab.press_in("Name", "enter")
  }
}

fn open_form(team: Team, is_new: Bool) -> BrowserTab {
  if not is_new {
    return team.lead.open_tab("/services/{team.add_service("Bank", ["A", "B"])}/edit")
  }

  tab = team.lead.open_tab("/services/new")
  tab.type("Name", "Bank")
  pick(tab, 1, "A")
  pick(tab, 2, "B")
  tab
}

fn saved_paths(team: Team) -> List<Text> {
  if team.network().services.size == 0 { [] } else { team.routes("Bank") }
}

// Each run begins by typing and ends by saving, so that even a short one could lose a link.
test "a service is saved with all that its form shows in its paths, or not at all" (
  is_new: Bool,
  first: (Row, Typed),
  steps: Steps,
) {
  set_time_limit(5m)
  play(() => {
    team = Team()
    tab = open_form(team, is_new)
    at_first = saved_paths(team)
    for step in [Step.type_in(first.0, first.1)] + steps + [Step.click_save] {
      shown = shown_paths(tab)
      take_step(team, tab, step, shown.size)
      if tab.address() == "/services" {
        expect shown.all(path => path.typed.is_blank())
        expect saved_paths(team) == shown.map(path => path.links)
        return
      }

      expect saved_paths(team) == at_first
      if step is not :click_save | :enter_in_name { continue }
      expect shown_paths(tab) == shown
      for i, path in shown {
        said = problems(tab, i + 1).filter(problem => problem != "Choose at least one link.")
        typed = path.typed.words().list().join(" ")  // A page shows a run of spaces as one.
        expect said == if typed.is_empty() { [] } else { [not_added(typed)] }
      }
    }
  })
}
