// The screen where the company's filter, groups and mailboxes are read and changed.
import icons { Icon }
import widgets/dialog
import ../app { Frame, NotFound }
import ../demo/harbor_finch { at, original }
import ../desk
import ../loops/search { possible_loops }
import ../mail/message { Address }
import ../settings
import ../words/names { local_part, loop_name, short }
import ./group { GroupSettings }
import ./mailbox { MailboxSettings }
import ./rule_list { RuleList }

view FirstSettings() at "/settings" in Frame {
  <Settings address={settings.company.mailboxes()[0]}/>
}

view FilterSettings() at "/settings/filter" in Frame { <Settings address={none}/> }

view NamedSettings(name: Text) at "/settings/{name}" in Frame {
  if settings.company.entries.has(at(name)) { <Settings address={at(name)}/> } else { <NotFound/> }
}

// With no address, it shows the filter.
view Settings(address: Address?) {
  live loops = possible_loops(settings.company)

  fn reset() {
    if await dialog.confirm(
      "Put back the original settings?",
      detail: "Every fix and change will be lost, and the tickets will reopen.",
      accept: "Put them back",
      is_destructive: true,
    ) {
      desk.reset()
    }
  }

  <main class="admin">
    <title>
      "Settings for {address.map(it => short(settings.company, it)) else "the filter"} · Where Did That Email Go"
    </title>
    <header>
      <hgroup>
        <h1>"Mail settings"</h1>
        <p class="muted">
          "Change anything, then take a call to see what you’ve done. Changes stay in this browser."
        </p>
      </hgroup>
      <button disabled={settings.company == original} on.click={await reset()}>
        <Icon name={icons.rotate_ccw}/>"Reset the company"
      </button>
    </header>
    for members in @loops key members {
      <p class="alert warning loop-warning">
        "Mail may go round a loop through {loop_name(settings.company, members)}."
      </p>
    }
    <nav aria-label="Addresses">
      <h2>"Whole company"</h2>
      <a href="/settings/filter" aria-current={if address is none { "page" }}>
        "Filter"
        if settings.company.filter != original.filter { <small>"changed"</small> }
      </a>
      <Directory title="Mailboxes" addresses={settings.company.mailboxes()} current={address}/>
      <Directory title="Groups" addresses={settings.company.groups()} current={address}/>
    </nav>
    <article class="panel">
      if address is some(shown) { <AddressPanel address={shown}/> } else { <FilterPanel/> }
    </article>
  </main>
}

view AddressPanel(address: Address) {
  <header>
    <h2>{settings.company.name_of(address)}</h2><span class="muted">{address}</span>
  </header>
  match settings.company.entries[address] {
    :mailbox(its_mailbox) => <MailboxSettings address={address} current={its_mailbox}/>
    :group(its_group) => <GroupSettings address={address} current={its_group}/>
  }
}

view FilterPanel() {
  <header><h2>"The company filter"</h2></header>
  <p class="muted">
    "It sees only mail from outside, before any group or mailbox. The first rule that matches decides, and hides those below it. Drag to reorder."
  </p>
  <RuleList book={:filter} label="Filter rules" if_empty="The filter has no rules.">
    <a href="/samples">"See where the sample mail ends up"</a>
  </RuleList>
}

view Directory(title: Str, addresses: List<Address>, current: Address?) {
  <h2>{title}</h2>
  for address in addresses {
    <a href="/settings/{local_part(address)}" aria-current={if address == current { "page" }}>
      {short(settings.company, address)}
      if settings.company.entries[address] != original.entries[address] { <small>"changed"</small> }
    </a>
  }
}
