// The filter, and the lists and rules of each mailbox on the message's path, with what each does.
import icons { Icon }
import ../mail/company { Company, rule_at }
import ../mail/delivery { has_visited }
import ../mail/junk { Party }
import ../mail/message { Address }
import ../mail/rules { RuleId }
import ../trace/cases { Case, addresses_visited, filter_verdict, has_verdict, meets_filter }
import ../trace/causes { Cause }
import ../trace/questions { Reason }
import ../words/names { whose }
import ../words/settings { entry_text, filter_rule_text, forwarding_text, rule_text }

table Fate  | label: Str            | tone: Literal {
  runs      | "Runs"                | "badge primary"
  may_run   | "May run"             | "badge warning"
  misses    | "Doesn’t match"       | "badge"
  hidden    | "Hidden by a stop"    | "badge"
  off       | "Off"                 | "badge"
  wont_run  | "Doesn’t run"         | "badge"
  preempted | "Hidden by one above" | "badge"
  applies   | "Applies"             | "badge primary"
  may_apply | "May apply"           | "badge warning"
  no_effect | "No effect"           | "badge"
}

fn fate(company: Company, cases: [Case], id: RuleId) -> Fate {
  if not rule_at(company, id).is_on { return :off }

  runs = cases.count(case => has_verdict(case, id, :ran))
  if runs > 0 {
    return if runs == cases.size { :runs } else { :may_run }
  }

  arrivals = cases.count(case => has_visited(case.visits, id.mailbox))
  if cases.count(case => has_verdict(case, id, :hidden)) == arrivals { return :hidden }
  if cases.count(case => has_verdict(case, id, :missed)) == arrivals { return :misses }
  :wont_run
}

fn fate_in_filter(company: Company, cases: [Case], position: Size) -> Fate {
  if not company.filter[position].is_on { return :off }

  verdicts = cases.map(case => filter_verdict(case, position))
  if verdicts.all(verdict => verdict == :ran) { return :runs }
  if verdicts.has(:ran) { return :may_run }
  if not verdicts.has(:missed) { return :preempted }
  if verdicts.has(:hidden) { :wont_run } else { :misses }
}

fn fate_of_entry(cases: [Case], address: Address, party: Party) -> Fate {
  times = cases.count(
    case => case.visits.any(visit => visit.address == address and visit.judgment.entry() == party)
  )
  if times == 0 { :no_effect } else if times == cases.size { :applies } else { :may_apply }
}

// `asked` is what the question is about, and `blamed` is the cause that's on show.
pub view PathRules(company: Company, cases: List<Case>, asked: Reason?, blamed: Cause?) {
  live mailboxes =
    addresses_visited(cases).filter(address => company.mailbox(address)?.has_settings() else false)

  <section class="panel">
    <header><h2>"Rules on its path"</h2></header>
    if cases.any(case => meets_filter(company, case)) {
      <h3>"The company filter, for mail from outside"</h3>
      <ol>
        for position, rule in company.filter key position {
          <PathRule
            position={position}
            name={rule.name}
            text={filter_rule_text(company, rule)}
            its_fate={fate_in_filter(company, cases, position)}
            is_asked={asked == Reason.filter_rule(position)}
            is_blamed={blamed?.filter_rule() == position}
          />
        }
      </ol>
    }
    if @mailboxes.is_empty() { <p class="muted">"It meets no inbox rules or forwards."</p> }
    for address in @mailboxes {
      mailbox = company.known_mailbox(address)
      <h3>"{whose(company, address)} mailbox"</h3>
      if mailbox.forwarding is some(forwarding) {
        <p class="forwarding"><Icon name={icons.forward}/>{forwarding_text(company, forwarding)}</p>
      }
      <ol>
        for party, standing in mailbox.lists key party {
          <PathRule
            position={none}
            name="{standing.label}: {party.text()}"
            text={entry_text(company, party, standing)}
            its_fate={fate_of_entry(cases, address, party)}
            is_asked={asked == Reason.entry(address, party)}
            is_blamed={blamed?.owner() == address and blamed?.entry() == party}
          />
        }
        for position, rule in mailbox.rules key position {
          id = RuleId { mailbox: address, position }
          <PathRule
            position={position}
            name={rule.name}
            text={rule_text(company, rule)}
            its_fate={fate(company, cases, id)}
            is_asked={asked == Reason.rule(id)}
            is_blamed={blamed?.rule() == id}
          />
        }
      </ol>
    }
  </section>
}

// An entry has no position, since the order of a list doesn't matter.
view PathRule(
  position: Size?,
  name: Str,
  text: Str,
  its_fate: Fate,
  is_asked: Bool,
  is_blamed: Bool,
) {
  <li class="path-rule is-{its_fate.name}" class.is-asked={is_asked} class.is-blamed={is_blamed}>
    <span class="position">{position.map(at => "{at + 1}") else "•"}</span>
    <strong>{name}</strong>
    <span class={its_fate.tone}>{its_fate.label}</span>
    <p>{text}</p>
  </li>
}
