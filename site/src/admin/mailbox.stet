// A mailbox's forwarding, and its rules in their order.
import icons { Icon }
import extra/sortable { Sortable }
import widgets/toasts
import ./rule_editor { Picked, RuleEditor }
import ../mail/company { Forwarding, Mailbox }
import ../mail/message { Address }
import ../mail/rules { Rule }
import ../settings
import ../words/names { local_part, who }
import ../words/settings as wording
import ./address_select { AddressSelect }
import ./bin { Bin }

// Two rules may share a name, so a row's id also counts the earlier ones that have it.
data Row { id: Text, position: Size, rule: Rule }

fn rows_of(rules: [Rule]) -> List<Row> {
  List.filled_by(rules.size, at => Row {
    id: "{rules[..at].count(other => other.name == rules[at].name)} {rules[at].name}",
    position: Size(at),
    rule: rules[at],
  })
}

var bins = Map<Address, Bin>()
var deletions = 0

action delete(address: Address, picked: Picked) {
  overlap if running

  at = picked.find_in(settings.company.known_mailbox(address).rules) else return
  @deletions += 1
  id = @deletions
  is_deleted = settings.try_change(
    it => @bins.get_or_insert(address, Bin()).take_out(edit it.known_mailbox(address).rules, at, id)
  )
  if not is_deleted { return }

  // An undo that can't be saved is offered again.
  while await toasts.show_with_button("Deleted “{picked.rule.name}”", "Undo") {
    if settings.try_change(
      it => @bins[address].put_back(edit it.known_mailbox(address).rules, id)
    ) {
      return
    }
  }

  @bins[address].let_go(id)
}

type Editing = new_rule | existing(Picked)

pub view MailboxSettings(address: Address, current: Mailbox) {
  live rows = rows_of(current.rules)
  var editing: Editing? = none

  fn move_rule(move: sortable.Move<Text>) {
    var moved = copy @rows
    move.apply(edit moved, row => row.id)
    settings.change(it => it.known_mailbox(address).rules = moved.map(row => row.rule))
  }

  <ForwardingField address={address} current={current.forwarding}/>
  <div>
    <h3>"Inbox rules"</h3>
    <p class="muted">
      "They run from the top, and a rule that stops hides those below it. Drag to reorder."
    </p>
  </div>
  if not current.runs_rules() {
    <p class="alert">"No rules run while this mailbox forwards its mail and keeps no copy."</p>
  }
  if @rows.is_empty() {
    <p class="empty">"{who(settings.company, address)} has no rules."</p>
  }
  <Sortable
    items={@rows}
    id={row => row.id}
    name={row => row.rule.name}
    label="Inbox rules"
    class="rules"
    on.move={move_rule(value)}
  >
    view row(it) {
      <RuleRow address={address} row={it} on.edit_rule={@editing = :existing(value)}/>
    }
  </Sortable>
  <footer>
    <button on.click={@editing = :new_rule}><Icon name={icons.plus}/>"Add a rule"</button>
    <a href="/callers/{local_part(address)}">"Take a call from {who(settings.company, address)}"</a>
  </footer>
  if @editing is some(which) {
    <RuleEditor
      address={address}
      replacing={if which is :existing(picked) { picked } else { none }}
      on.close={@editing = none}
    />
  }
}

view ForwardingField(address: Address, current: Forwarding?) {
  fn set(to: Address, keeps_copy: Bool) {
    forwarding = if to.is_empty() { none } else { Forwarding { to, keeps_copy } }
    settings.change(it => it.known_mailbox(address).forwarding = forwarding)
  }

  <h3>"Forwarding"</h3>
  <div class="row forwarding">
    <AddressSelect
      label="Forward everything to"
      owner={address}
      chosen={current?.to else ""}
      blank="Don’t forward"
      on.choose={set(value, current?.keeps_copy else true)}
    />
    if current is some(forwarding) {
      <label>
        <input
          type="checkbox"
          checked={forwarding.keeps_copy}
          on.change={set(forwarding.to, checked)}
        />
        "Keep a copy"
      </label>
    }
  </div>
}

view RuleRow(address: Address, row: Row, on.edit_rule: Picked) {
  picked = Picked { position: row.position, rule: row.rule }

  <div class="rule" class.is-off={not row.rule.is_on}>
    <div>
      <strong>"{row.position + 1}. {row.rule.name}"</strong>
      <p>{wording.rule_text(settings.company, row.rule)}</p>
    </div>
    <input
      type="checkbox"
      role="switch"
      aria-label="{row.rule.name} is on"
      checked={row.rule.is_on}
      on.change={settings.change(
        it => it.known_mailbox(address).rules[row.position].is_on = checked
      )}
    />
    <button
      class="ghost icon"
      aria-label="Edit {row.rule.name}"
      data-tip="Edit"
      on.click={on.edit_rule(picked)}
    >
      <Icon name={icons.pencil}/>
    </button>
    <button
      class="ghost icon"
      aria-label="Delete {row.rule.name}"
      data-tip="Delete"
      on.click={delete(address, picked)}
    >
      <Icon name={icons.trash_2}/>
    </button>
  </div>
}
