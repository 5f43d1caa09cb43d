// A mailbox's forwarding, its lists of senders, and its rules in their order.
import ../mail/company { Forwarding, Mailbox }
import ../mail/message { Address }
import ../settings
import ../words/names { local_part, who }
import ./address_select { AddressSelect }
import ./rule_list { RuleList }
import ./sender_lists { SenderLists }

pub view MailboxSettings(address: Address, current: Mailbox) {
  name = who(settings.company, address)

  <ForwardingField address={address} current={current.forwarding}/>
  <SenderLists address={address} current={current.lists}/>
  <div>
    <h3>"Inbox rules"</h3>
    <p class="muted">
      "They run from the top, and a rule that stops hides those below it. Drag to reorder."
    </p>
  </div>
  if not current.runs_rules() {
    <p class="alert">"No rules run while this mailbox forwards its mail and keeps no copy."</p>
  }
  <RuleList book={:inbox(address)} label="Inbox rules" if_empty="{name} has no rules.">
    <a href="/callers/{local_part(address)}">"Take a call from {name}"</a>
  </RuleList>
}

view ForwardingField(address: Address, current: Forwarding?) {
  fn set(to: Address, keeps_copy: Bool) {
    forwarding = if to.is_empty() { none } else { Forwarding { to, keeps_copy } }
    settings.change(it => it.known_mailbox(address).forwarding = forwarding)
  }

  <h3>"Forwarding"</h3>
  <div class="row forwarding">
    <AddressSelect
      label="Forward everything to"
      owner={address}
      chosen={current?.to else ""}
      blank="Don’t forward"
      on.choose={set(value, current?.keeps_copy else true)}
    />
    if current is some(forwarding) {
      <label>
        <input
          type="checkbox"
          checked={forwarding.keeps_copy}
          on.change={set(forwarding.to, checked)}
        />
        "Keep a copy"
      </label>
    }
  </div>
}
