// A list of rules in their order, each of which can be moved, turned off, edited or deleted.
import icons { Icon }
import extra/sortable { Sortable }
import widgets/toasts
import ../settings
import ./bin { Bin }
import ./book { AnyRule, Book }
import ./rule_editor { Picked, RuleEditor }

// Two rules may share a name, so a row's id also counts the earlier ones that have it.
data Row { id: Text, position: Size, rule: AnyRule }

fn rows_of(rules: [AnyRule]) -> List<Row> {
  List.filled_by(rules.size, at => Row {
    id: "{rules[..at].count(other => other.name() == rules[at].name())} {rules[at].name()}",
    position: Size(at),
    rule: rules[at],
  })
}

fn try_change(book: Book, change: fn(edit List<AnyRule>)) -> Bool {
  settings.try_change(it => book.change(edit it, change))
}

var bins = Map<Book, Bin>()
var deletions = 0

action delete(book: Book, picked: Picked) {
  overlap if running

  at = picked.find_in(book.rules(settings.company)) else return
  @deletions += 1
  id = @deletions
  if not try_change(book, it => @bins.get_or_insert(book, Bin()).take_out(edit it, at, id)) {
    return
  }

  // An undo that can't be saved is offered again.
  while await toasts.show_with_button("Deleted “{picked.rule.name()}”", "Undo") {
    if try_change(book, it => @bins[book].put_back(edit it, id)) { return }
  }

  @bins[book].let_go(id)
}

type Editing = new_rule | existing(Picked)

// `children` go beside the button that adds a rule.
pub view RuleList(book: Book, label: Str, if_empty: Str, children: view()) {
  live rows = rows_of(book.rules(settings.company))
  var editing: Editing? = none

  fn move_rule(move: sortable.Move<Text>) {
    var moved = copy @rows
    move.apply(edit moved, row => row.id)
    _ = try_change(book, it => it = moved.map(row => row.rule))
  }

  if @rows.is_empty() { <p class="empty">{if_empty}</p> }
  <Sortable
    items={@rows}
    id={row => row.id}
    name={row => row.rule.name()}
    label={label}
    class="rules"
    on.move={move_rule(value)}
  >
    view row(it) {
      <RuleRow book={book} row={it} on.edit_rule={@editing = :existing(value)}/>
    }
  </Sortable>
  <footer>
    <button on.click={@editing = :new_rule}><Icon name={icons.plus}/>"Add a rule"</button>
    children()
  </footer>
  if @editing is some(which) {
    <RuleEditor
      book={book}
      replacing={if which is :existing(picked) { picked } else { none }}
      on.close={@editing = none}
    />
  }
}

view RuleRow(book: Book, row: Row, on.edit_rule: Picked) {
  picked = Picked { position: row.position, rule: row.rule }
  name = row.rule.name()

  <div class="rule" class.is-off={not row.rule.is_on()}>
    <div>
      <strong>"{row.position + 1}. {name}"</strong>
      <p>{row.rule.text(settings.company)}</p>
    </div>
    <input
      type="checkbox"
      role="switch"
      aria-label="{name} is on"
      checked={row.rule.is_on()}
      on.change={_ = try_change(book, it => it[row.position].switch(checked))}
    />
    <button
      class="ghost icon"
      aria-label="Edit {name}"
      data-tip="Edit"
      on.click={on.edit_rule(picked)}
    >
      <Icon name={icons.pencil}/>
    </button>
    <button
      class="ghost icon"
      aria-label="Delete {name}"
      data-tip="Delete"
      on.click={delete(book, picked)}
    >
      <Icon name={icons.trash_2}/>
    </button>
  </div>
}
