// What someone has put into a job's or a service's form lasts until they save it or cancel it.
import calls { Edit }
import test_tabs { BrowserTab, css }
import server/scenarios { wait }
import ./main { play }
import ./screens { pick }
import ./services
import ./team { Team }
import ./users { sign_in_by_form }

with scenarios, test_tabs

// `shown` has the title or the name, and the links, on the screen that follows a save.
table Form      | accept: Str   | shown: Str {
  new_job       | "Add job"     | "Splice C D"
  saved_job     | "Save"        | "Splice A C D"
  new_service   | "Add service" | "Alarm C D E"
  saved_service | "Save"        | "Alarm A C B D E"
}

type Interruption = reload | back | link | closed_tab

// Returns the form's address.
fn set_up(team: Team, form: Form) -> Text {
  match form {
    :new_job => "/jobs/new"
    :saved_job => "/jobs/{team.add_job("A")}/edit"
    :new_service => "/services/new"
    :saved_service => "/services/{team.add_service("Bank", ["A", "B"])}/edit"
  }
}

fn fill_in(tab: BrowserTab, form: Form) {
  if form is :new_job | :saved_job {
    tab.type("Title", "Splice")
    for link in ["C", "D"] { tab.click(link) }
  } else {
    tab.type("Name", "Alarm")
    tab.click("Add a path")
    for i, link in ["C", "D", "E"] { pick(tab, i + 1, link) }
  }

  wait(2s)
}

test "a form that's left half done is saved just as it would have been" {
  set_time_limit(5m)
  play(() => {
    (team, form, interruption) = (Team(), each(Form.all), each(Interruption.all))
    address = set_up(team, form)
    var tab = team.lead.open_tab(address)
    fill_in(tab, form)
    match interruption {
      :reload => tab.reload()
      :back => {
        tab.click("Links")
        tab.back()
      }
      :link => {
        tab.click("Links")
        tab.visit(address)
      }
      :closed_tab => {
        tab.close()
        tab = team.lead.open_tab(address)
      }
    }

    tab.click(form.accept)
    shown = tab.texts(css("h1:has(span), .service h3, .link-name")).join(" ")
    expect shown.replace("J-1 ", "") == form.shown
  })
}

test "a form that was canceled starts afresh" {
  play(() => {
    (team, form) = (Team(), each(Form.all))
    address = set_up(team, form)
    tab = team.lead.open_tab(address)
    untouched = tab.screen()
    fill_in(tab, form)
    tab.click("Cancel")
    tab.visit(address)
    expect tab.screen() == untouched
  })
}

test "a form starts afresh after it's saved, or after a sign-out" {
  play(() => {
    (team, form) = (Team(), each(Form.new_job, Form.new_service))
    address = set_up(team, form)
    tab = team.lead.open_tab(address)
    untouched = tab.screen()
    fill_in(tab, form)
    if each(true, false) {
      tab.click(form.accept)
    } else {
      tab.click("Sign out")
      sign_in_by_form(tab, "lead", "a-password")
    }

    tab.visit(address)
    expect tab.screen() == untouched
  })
}

test "a draft that comes back doesn't undo what another lead has saved since" {
  play(() => {
    team = Team()
    id = team.add_service("Bank", ["A", "B"])
    tab = team.lead.open_tab("/services/{id}/edit")
    tab.type("Name", "Alarm")
    tab.click("Links")

    change = Edit.of(team.service("Bank", ["A", "B"]), team.service("Bank", ["A", "BD"]))
    _ = team.lead.send(Server.services.update(id, change))
    tab.visit("/services/{id}/edit")
    tab.click("Save")
    expect team.network().services.values() == [team.service("Alarm", ["A", "BD"])]
  })
}
