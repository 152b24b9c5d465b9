// A lead picks the link that takes another's place, sees which services will change, and confirms.
import calls
import icons { Icon }
import text_search
import widgets/combobox { SearchableSelect }
import widgets/dialog
import widgets/toasts
import ../../share/network { Network }
import ../../share/wording
import ../../src/services
import ./link_picker { suggestions }

// The screen draws this, and not a row, so that it stays open if someone else removes the link.
pub view ReplaceDialog(network: Network, old_link: Text, on.close) {
  var picked: Text? = none
  live name = network.link_name(old_link)

  <dialog.Dialog aria-label="Replace {@name}" on.close={on.close()}>
    if @picked is some(new_link) {
      <Confirmation
        network={network}
        old_link={old_link}
        new_link={new_link}
        on.close={on.close()}
      />
    } else {
      <Picker
        network={network}
        old_link={old_link}
        on.pick={@picked = value}
        on.close={on.close()}
      />
    }
  </dialog.Dialog>
}

view Picker(network: Network, old_link: Text, on.pick: Text, on.close) {
  var search = ""
  live name = network.link_name(old_link)
  live found = network.find_links(@search).filter(id => id != old_link)
  live is_unused = network.services_using(old_link).size == 0

  fn pick(new_link: Text) { on.pick(new_link) }

  // allow(unchecked-edit): This form starts blank and saves nothing. The confirmation does.
  <form data-never-store="" on.submit={pick(form)}>
    <h2>"Replace {@name}"</h2>
    if @is_unused {
      <p>{wording.nothing_to_change(@name)}</p>
    } else {
      <div>
        <label>
          "Link to take its place"
          <SearchableSelect
            name="new_link"
            required
            options={suggestions(network, @found)}
            no_options="No other link matches. Add it to the list first."
            not_an_option="Choose another link from the list."
            on.search={@search = value}
          />
        </label>
      </div>
    }
    <footer>
      <button type="button" on.click={on.close()}>"Cancel"</button>
      <button class="primary" disabled={@is_unused}>"Continue"</button>
    </footer>
  </form>
}

data Changing { key id: Text, name: Text, has_no_way_round: Bool }

// Those that would have no way round the new link come first.
fn changing_services(network: Network, old_link: Text, new_link: Text) -> List<Changing> {
  claim every id, service in network.services {
    service.uses(old_link) == (any it in result { it.id == id })
  }

  claim every it in result {
    network.services.get(it.id) is some(service)
      and it.name == service.name
      and it.has_no_way_round == service.would_have_no_way_round(old_link, new_link)
  }

  claim every i in 1..result.size {
    result[i - 1].has_no_way_round or not result[i].has_no_way_round
  }

  var changing = List<Changing>()
  for id, service in network.services {
    if not service.has_link(old_link) { continue }
    has_no_way_round = service.would_have_no_way_round(old_link, new_link)
    changing.push(Changing { id, name: service.name, has_no_way_round })
  }

  changing.sorted_by(it => (not it.has_no_way_round, text_search.fold(it.name)))
}

// The list is live, so the first press after it has gained or lost a service is stopped. The
// warnings are live too, but aren't part of the decision, so they stop nothing.
view Confirmation(network: Network, old_link: Text, new_link: Text, on.close) {
  live old_name = network.link_name(old_link)
  live new_name = network.link_name(new_link)
  live using = network.services_using(old_link)
  live decision = calls.deciding_on(@using)
  live changing = changing_services(network, old_link, new_link)
  live causes = network.causes_on([new_link])

  fn confirm() {
    await Server.services.replace_link(old_link, new_link, @decision.seen) catch refusal {
      if refusal.code != "changed_elsewhere" { fail refusal }
      fail calls.CallError { ..refusal, message: wording.look_again(@old_name) }
    }

    toasts.show("{@new_name} has replaced {@old_name}.", kind: :success)
    await on.close()
  }

  <form on.submit={await confirm()}>
    <h2>"Replace {@old_name} with {@new_name}?"</h2>
    <p>"This changes {@changing.size.with_noun("service", "services")}, and there's no undo."</p>
    if not @causes.is_empty() {
      <p class="alert warning" role="status">
        <Icon name={icons.triangle_alert}/>"{@new_name} is down for {wording.codes(@causes)}."
      </p>
    }
    <ul class="changing" tabindex="0" aria-label="Services that will change" autofocus>
      for service in @changing {
        <li>
          {service.name}
          if service.has_no_way_round {
            <div class="warning">
              <Icon name={icons.triangle_alert}/>"There would be no way round {@new_name}."
            </div>
          }
        </li>
      }
    </ul>
    <p class="muted">
      "{@old_name} stays on the list, and jobs and faults keep the links that they name."
    </p>
    <footer>
      <button type="button" on.click={on.close()}>"Cancel"</button>
      <button class="primary">"Replace link"</button>
    </footer>
  </form>
}
