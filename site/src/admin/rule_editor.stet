// The dialog in which a rule is written or changed.
import icons { Icon }
import text_search
import widgets/combobox { Combobox }
import widgets/dialog { AlertDialog }
import ../demo/harbor_finch { elsewhere }
import ../demo/samples { samples }
import ../mail/company { Company }
import ../mail/filter { FilterAction }
import ../mail/message { Address, domain_of }
import ../settings
import ../trace/preview { moves }
import ../words/names { senders_matching, short }
import ../words/settings as wording
import ./address_select { AddressSelect }
import ./book { AnyRule, Book }
import ./draft { ActionKind, Clause, RuleDraft, TestKind, folders_of }

// A rule, and where it was in its list when it was picked.
pub data Picked { position: Size, rule: AnyRule }

// Another tab may have moved or deleted the rule since it was picked.
pub fn Picked.find_in(self, listed: [AnyRule]) -> Size? {
  if listed.get(@position) == @rule { @position } else { listed.find(@rule) }
}

fn with_rule(take company: Company, book: Book, replacing: Picked?, rule: AnyRule) -> Company {
  book.change(edit company, listed => {
    if replacing?.find_in(listed) is some(at) { listed[at] = rule } else { listed.push(rule) }
  })

  company
}

// A click outside doesn't close it, since that would lose what has been typed.
pub view RuleEditor(book: Book, replacing: Picked?, on.close) {
  var form = replacing.map(picked => RuleDraft.of(picked.rule)) else RuleDraft.blank(book)
  var has_tried = false
  live folders = if book is :inbox(address) {
    folders_of(settings.company.known_mailbox(address).rules)
  } else {
    []
  }

  live finished = rule_or_advice(settings.company, @form, @folders)
  live changed = if @finished is :rule(rule) {
    with_rule(settings.company, book, replacing, rule)
  } else {
    none
  }

  fn save() {
    @has_tried = true
    if settings.replace(@changed else return) { on.close() }
  }

  title = if replacing is none { "New rule" } else { "Edit rule" }

  <AlertDialog aria-label={title} class="editor" on.close={on.close()}>
    <form on.submit={save()}>
      <h2>{title}</h2>
      <label>"Name" <input autocomplete="off" value={edit @form.name}/></label>
      <div class="clauses">
        for at, _ in @form.clauses key at {
          <ClauseFields
            number={at + 1}
            clause={edit @form.clauses[at]}
            on.remove={_ = @form.clauses.remove(at)}
          />
        }
        if @form.clauses.is_empty() {
          <p class="muted">"With no conditions, it runs on every message."</p>
        }
        <button type="button" class="ghost small" on.click={@form.clauses.push(Clause {})}>
          <Icon name={icons.plus}/>"Add a condition"
        </button>
      </div>
      if book is :inbox(address) {
        <ActionFields owner={address} folders={@folders} form={edit @form}/>
        <label>
          <input type="checkbox" checked={edit @form.stops}/>"Stop, and run no later rules"
        </label>
      } else if @form.filter_action is some(chosen) {
        <FilterActionField chosen={chosen} on.choose={@form.filter_action = value}/>
      }
      if @changed is some(company) { <Impact after={company}/> }
      if @has_tried and @finished is :advice(advice) {
        <p class="alert danger" role="alert">{advice}</p>
      }
      <footer>
        <button type="button" class="ghost" on.click={on.close()}>"Cancel"</button>
        <button class="primary">"Save the rule"</button>
      </footer>
    </form>
  </AlertDialog>
}

type Finished = rule(AnyRule) | advice(Text)

fn rule_or_advice(company: Company, form: RuleDraft, folders: [Text]) -> Finished {
  :rule(form.finish(company, folders) catch gap { return :advice(gap.advice) })
}

view ClauseFields(number: Int, edit clause: Clause, on.remove) {
  live choices = choices_for(settings.company, @clause.kind)

  <div class="fields">
    <select class="sense" aria-label="Condition {number}: if or unless" value={edit @clause.sense}>
      <option value="when">"If"</option>
      <option value="unless">"Unless"</option>
    </select>
    <select
      aria-label="Condition {number}: test"
      value={@clause.kind}
      on.change={@clause = Clause { ..@clause, kind: value, text: "" }}
    >
      for kind in TestKind.all { <option value={kind.name}>{kind.label}</option> }
    </select>
    if @clause.kind == :subject_has {
      <input aria-label="Condition {number}: phrase" autocomplete="off" value={edit @clause.text}/>
    } else if @clause.kind == :from {
      <Combobox
        aria-label="Condition {number}: value"
        placeholder="A name, or any address"
        text={@clause.text}
        options={senders_matching(settings.company, @clause.text)}
        mode={if @clause.text.has('@') { :suggest } else { :auto_highlight }}
        no_options=""
        on.input={@clause.text = value}
        on.pick={@clause.text = value}
      >
        view row(sender) {
          <span>{settings.company.name_of(sender)}</span>
          <small class="muted">{short(settings.company, sender)}</small>
        }
      </Combobox>
    } else if not @choices.is_empty() {
      <select key={@clause.kind} aria-label="Condition {number}: value" value={edit @clause.text}>
        <option value="">"Choose…"</option>
        for (text, words) in @choices key text { <option value={text}>{words}</option> }
      </select>
    }
    <button
      type="button"
      class="ghost icon"
      aria-label="Remove condition {number}"
      on.click={on.remove()}
    >
      <Icon name={icons.x}/>
    </button>
  </div>
}

// Each value that a test can look for, and what it's called.
fn choices_for(company: Company, kind: TestKind) -> List<(Text, Text)> {
  match kind {
    :from_domain => Set.of((company.senders() + [elsewhere]).map(sender => Text(domain_of(sender))))
      .keys()
      .map(domain => (domain, domain))
    :sent_to => company.entries.keys().map(address => (address, short(company, address)))
    else => []
  }
}

view ActionFields(owner: Address, folders: List<Text>, edit form: RuleDraft) {
  <div class="fields">
    <span class="sense">"Then"</span>
    <select aria-label="Action" value={edit @form.action}>
      for kind in ActionKind.all { <option value={kind.name}>{kind.label}</option> }
    </select>
    if @form.action == :move {
      <Combobox
        aria-label="Folder"
        text={@form.folder}
        options={folders.filter(folder => text_search.contains(folder, @form.folder))}
        on.input={@form.folder = value}
        on.pick={@form.folder = value}
      >
        view row(folder) { {folder} }
      </Combobox>
    } else {
      <AddressSelect
        label="Address"
        owner={owner}
        chosen={@form.to}
        blank="Choose…"
        on.choose={@form.to = value}
      />
    }
  </div>
}

view FilterActionField(chosen: FilterAction, on.choose: FilterAction) {
  <div class="fields">
    <span class="sense">"Then"</span>
    <select aria-label="Action" value={chosen} on.change={on.choose(value)}>
      for kind in FilterAction.all {
        <option value={kind.name}>{wording.filter_action_text(kind)}</option>
      }
    </select>
  </div>
}

view Impact(after: Company) {
  live moved = moves(settings.company, after, samples)

  <div class="impact" role="status">
    <strong>"Saving would move {@moved.size} of the {samples.size} sample messages."</strong>
    <ul>
      for move in @moved key move.sample { <li>{samples[move.sample].subject.line}</li> }
    </ul>
  </div>
}
