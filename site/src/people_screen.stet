// A lead's list of accounts. For anyone else the query is refused, and they get the error page.
import avatar { Avatar }
import editing { Draft }
import icons { Icon }
import widgets/dialog
import widgets/menus { Menu, MenuItem }
import ../../src/people { Person }
import ../../src/roles { Role }
import ../../src/state { UserName }
import ./layout { Field, Shell }

view PeopleScreen() at "/people" in Shell {
  live everyone = await Server.people.list()
  var renaming_id = ""

  <title>"People"</title>
  <header>
    <hgroup>
      <h1>"People"</h1>
      <p>
        "Observers watch. Engineers add, start and finish jobs, and report and clear faults. Leads also keep the network, and can change anyone else's account."
      </p>
    </hgroup>
  </header>
  <InviteForm/>
  <ul class="list">
    for person in @everyone {
      <PersonRow person={person} on.rename={@renaming_id = person.id}/>
    }
  </ul>
  if @everyone.first_where(person => person.id == @renaming_id) is some(person) {
    <NameEditor id={person.id} name={person.name} on.close={@renaming_id = ""}/>
  }
}

view InviteForm() {
  <form
    class="card inline-form"
    on.submit={
      await Server.people.invite(form)
      form.reset()
    }
  >
    <Field label="Their name" name="name" required autocomplete="off"/>
    <Field label="Their email" name="email" type="email" required autocomplete="off"/>
    <label>
      "Their role"
      <select name="role" value="engineer">
        for role in Role.all key role { <option value={role.name}>{role.title}</option> }
      </select>
    </label>
    <button class="primary">"Invite"</button>
  </form>
}

view PersonRow(person: Person, on.rename) {
  <li tabindex="-1">
    <Avatar name={person.name}/>
    <div>{person.name}<small>{person.email}</small></div>
    if person.is_invited { <span class="badge warning">"Invited"</span> }
    if person.is_disabled { <span class="badge danger">"Disabled"</span> }
    <span class="badge">{person.role.title}</span>
    <PersonMenu person={person} on.rename={on.rename()}/>
  </li>
}

view PersonMenu(person: Person, on.rename) {
  <Menu class="ghost icon" aria-label="Change {person.email}">
    view label() { <Icon name={icons.ellipsis}/> }
    <MenuItem on.click={on.rename()}>"Change name"</MenuItem>
    if person.may_change {
      for role in Role.all if role != person.role {
        <MenuItem on.click={await Server.people.set_role(person.id, role)}>
          "Make {role.title.lower_ascii()}"
        </MenuItem>
      }
      <MenuItem on.click={await Server.people.set_disabled(person.id, not person.is_disabled)}>
        if person.is_disabled { "Enable" } else { "Disable" }
      </MenuItem>
    }
    if person.is_invited {
      <MenuItem on.click={await Server.people.withdraw(person.id)}>"Withdraw invitation"</MenuItem>
    }
  </Menu>
}

view NameEditor(id: Text, name: UserName, on.close) {
  var draft = Draft.of(name)

  <dialog.Dialog aria-label="Rename {name}" on.close={on.close()}>
    <form
      edits={edit @draft}
      key={id}
      on.submit={
        await Server.people.rename(id, form)
        on.close()
      }
    >
      <h2>"Rename {name}"</h2>
      <Field label="New name" value={edit @draft} required autocomplete="off"/>
      <footer>
        <button type="button" on.click={on.close()}>"Cancel"</button>
        <button class="primary">"Save"</button>
      </footer>
    </form>
  </dialog.Dialog>
}
