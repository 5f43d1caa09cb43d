// A mailbox's blocked and safe senders.
import icons { Icon }
import ../mail/junk { EntryRefusal, Lists, Standing, parse_party }
import ../mail/message { Address }
import ../settings

table advice(refusal: EntryRefusal) -> Str {
  :unreadable => "An entry is an address, or a domain, which has a dot and no @ or spaces."
  :inside     => "The company’s own domain and addresses can’t be listed, since mail from inside is never junk."
}

pub view SenderLists(address: Address, current: Lists) {
  <div>
    <h3>"Junk"</h3>
    <p class="muted">
      "Mail is junk if its sender is blocked, or if the filter marked it and its sender isn’t safe. Junk runs no rules. An address beats its domain."
    </p>
  </div>
  <div class="lists">
    for standing in Standing.all {
      <SenderList key={address} address={address} standing={standing} current={current}/>
    }
  </div>
}

view SenderList(address: Address, standing: Standing, current: Lists) {
  var typed = ""
  var refusal: EntryRefusal? = none
  live parties = current.keys().filter(party => current[party] == standing)

  fn add() {
    party = parse_party(@typed, settings.company.domain) catch why {
      @refusal = why
      return
    }

    if settings.try_change(it => it.known_mailbox(address).lists[party] = standing) { @typed = "" }
  }

  <section class="senders {standing.name}" aria-label="{standing.label} senders">
    <h4>"{standing.label} senders"</h4>
    <form on.submit={add()}>
      <input
        aria-label="New {standing.name} sender"
        placeholder="An address or a domain"
        autocomplete="off"
        value={@typed}
        on.input={
          @typed = value
          @refusal = none
        }
      />
      <button aria-label="Add to the {standing.name} senders">"Add"</button>
    </form>
    if @refusal is some(why) { <p class="alert danger" role="alert">{advice(why)}</p> }
    if @parties.is_empty() { <p class="muted">"Nobody."</p> }
    <ul>
      for party in @parties key party {
        <li>
          <span>{party.text()}</span>
          <button
            class="ghost icon"
            aria-label="Remove {party.text()}"
            data-tip="Remove"
            on.click={settings.change(it => it.known_mailbox(address).unlist(party))}
          >
            <Icon name={icons.x}/>
          </button>
        </li>
      }
    </ul>
  </section>
}
