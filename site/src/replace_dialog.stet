// A lead picks the link that takes another's place, sees which services will change, and confirms.
import calls
import text_search
import widgets/combobox { SearchableSelect }
import widgets/dialog
import widgets/toasts
import ../../share/network { Network }
import ../../share/wording
import ../../src/services
import ./service_forms { as_options }

// The screen draws this, and not a row, so that it stays open if someone else removes the link.
pub view ReplaceDialog(network: Network, old_link: Text, on.close) {
  var picked: Text? = none
  live name = network.link_name(old_link)

  <dialog.Dialog aria-label="Replace {@name}" on.close={on.close()}>
    if @picked is some(new_link) {
      <Confirmation
        network={network}
        old_link={old_link}
        new_link={new_link}
        on.close={on.close()}
      />
    } else {
      <Picker
        network={network}
        old_link={old_link}
        on.pick={@picked = value}
        on.close={on.close()}
      />
    }
  </dialog.Dialog>
}

view Picker(network: Network, old_link: Text, on.pick: Text, on.close) {
  var search = ""
  live name = network.link_name(old_link)
  live found = network.find_links(@search).filter(id => id != old_link)
  live is_unused = network.services_using(old_link).size == 0

  fn pick(new_link: Text) { on.pick(new_link) }

  // allow(unchecked-edit): This form starts blank and saves nothing. The confirmation does.
  <form data-never-store="" on.submit={pick(form)}>
    <h2>"Replace {@name}"</h2>
    if @is_unused {
      <p>{wording.nothing_to_change(@name)}</p>
    } else {
      <div>
        <label>
          "Link to take its place"
          <SearchableSelect
            name="new_link"
            required
            options={as_options(network, @found[..min(@found.size, 100)])}
            no_options="No other link matches. Add it to the list first."
            not_an_option="Choose another link from the list."
            on.search={@search = value}
          />
        </label>
      </div>
    }
    <footer>
      <button type="button" on.click={on.close()}>"Cancel"</button>
      <button class="primary" disabled={@is_unused}>"Continue"</button>
    </footer>
  </form>
}

// The list is live, so the first press after it has gained or lost a service is stopped.
view Confirmation(network: Network, old_link: Text, new_link: Text, on.close) {
  live old_name = network.link_name(old_link)
  live new_name = network.link_name(new_link)
  live using = network.services_using(old_link)
  live decision = calls.deciding_on(@using)
  live names = network.services.filter((id, _) => @using.has(id)).map((_, it) => Text(it.name))

  fn confirm() {
    await Server.services.replace_link(old_link, new_link, @decision.seen) catch refusal {
      if refusal.code != "changed_elsewhere" { fail refusal }
      fail calls.CallError { ..refusal, message: wording.look_again(@old_name) }
    }

    toasts.show("{@new_name} has replaced {@old_name}.", kind: :success)
    await on.close()
  }

  <form on.submit={await confirm()}>
    <h2>"Replace {@old_name} with {@new_name}?"</h2>
    <p>"This changes {@names.size.with_noun("service", "services")}, and there's no undo."</p>
    <ul class="changing" tabindex="0" aria-label="Services that will change" autofocus>
      for name in @names.sorted_by(name => text_search.fold(name)) { <li>{name}</li> }
    </ul>
    <p class="muted">
      "{@old_name} stays on the list, and jobs and faults keep the links that they name."
    </p>
    <footer>
      <button type="button" on.click={on.close()}>"Cancel"</button>
      <button class="primary">"Replace link"</button>
    </footer>
  </form>
}
