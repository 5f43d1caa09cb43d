// The rules of each mailbox on the message's path, and whether each one runs.
import icons { Icon }
import ../mail/company { Company }
import ../mail/delivery { visits }
import ../mail/message { Address }
import ../trace/causes { RuleId }
import ../trace/fixes { rule_at }
import ../trace/questions { addresses_visited, has_verdict }
import ../trace/scenarios { Scenario }
import ../words/names { whose }
import ../words/settings { forwarding_text, rule_text }

table Fate | label: Str         | tone: Literal {
  runs     | "Runs"             | "badge primary"
  may_run  | "May run"          | "badge warning"
  misses   | "Doesn’t match"    | "badge"
  hidden   | "Hidden by a stop" | "badge"
  off      | "Off"              | "badge"
  wont_run | "Doesn’t run"      | "badge"
}

fn fate(company: Company, scenarios: [Scenario], id: RuleId) -> Fate {
  if not rule_at(company, id).is_on { return :off }

  runs = scenarios.count(scenario => has_verdict(scenario, id, :ran))
  if runs > 0 {
    return if runs == scenarios.size { :runs } else { :may_run }
  }

  arrivals = scenarios.count(scenario => visits(scenario.stops, id.mailbox))
  if scenarios.count(scenario => has_verdict(scenario, id, :hidden)) == arrivals { return :hidden }
  if scenarios.count(scenario => has_verdict(scenario, id, :missed)) == arrivals { return :misses }
  :wont_run
}

// `asked` is the rule that the question is about, and `blamed` the one that's responsible.
pub view PathRules(company: Company, scenarios: List<Scenario>, asked: RuleId?, blamed: RuleId?) {
  live mailboxes = addresses_visited(scenarios).filter(address => has_settings(company, address))

  <section class="panel">
    <header><h2>"Rules on its path"</h2></header>
    if @mailboxes.is_empty() { <p class="muted">"It meets no inbox rules or forwards."</p> }
    for address in @mailboxes {
      mailbox = company.known_mailbox(address)
      <h3>"{whose(company, address)} mailbox"</h3>
      if mailbox.forwarding is some(forwarding) {
        <p class="forwarding"><Icon name={icons.forward}/>{forwarding_text(company, forwarding)}</p>
      }
      <ol>
        for position, rule in mailbox.rules key position {
          id = RuleId { mailbox: address, position }
          its_fate = fate(company, scenarios, id)
          <li
            class="path-rule is-{its_fate.name}"
            class.is-asked={id == asked}
            class.is-blamed={id == blamed}
          >
            <span class="position">{position + 1}</span>
            <strong>{rule.name}</strong>
            <span class={its_fate.tone}>{its_fate.label}</span>
            <p>{rule_text(company, rule)}</p>
          </li>
        }
      </ol>
    }
  </section>
}

fn has_settings(company: Company, address: Address) -> Bool {
  company.mailbox(address) is some(mailbox)
    and (mailbox.forwarding is not none or not mailbox.rules.is_empty())
}
