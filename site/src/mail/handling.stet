// What one address does with a message.
import ./company { Company, Mailbox, mentions }
import ./filter { catches, is_quarantined, mark_on }
import ./junk { Judgment, Junk, Party, judge, junk_folder, speaks_for }
import ./message { Address, Message, domain_of }
import ./rules { Rule, Verdict, are_verdicts, decides, inbox, runs }

// A message's visit to one address, and what happened to it there.
pub data Visit {
  address: Address,
  verdicts: List<Verdict> = [],
  folder: Text? = none,
  onward: List<Address> = [],
  is_refused: Bool = false,
  judgment: Judgment = Judgment {},
}

// The visit is what the settings at its address call for.
pub spec fn obeys_settings(company: Company, message: Message, visit: Visit) -> Bool {
  opaque

  match company.entries.get(visit.address) {
    some(:group(group)) => visit.folder is none
      and visit.verdicts.is_empty()
      and visit.is_refused
        == (not group.accepts_outsiders and domain_of(message.sender) != company.domain)
      and if visit.is_refused { visit.onward.is_empty() } else { visit.onward == group.members }
    some(:mailbox(mailbox)) => obeys_mailbox(company, mailbox, message, visit)
    none => visit == Visit { address: visit.address }
  }
}

pub spec fn obeys_mailbox(
  company: Company,
  mailbox: Mailbox,
  message: Message,
  visit: Visit,
) -> Bool {
  not visit.is_refused
    and (every why: Junk {
      (visit.judgment.junk == why) == is_junk_for(company, mailbox, message, why)
    })
    and is_sent_on(mailbox, message, visit)
    and if mailbox.forwarding is some(forwarding) and not forwarding.keeps_copy {
      visit.folder is none and visit.verdicts.is_empty()
    } else if visit.judgment.junk is not none {
      visit.folder == junk_folder and visit.verdicts.is_empty()
    } else {
      are_verdicts(mailbox.rules, message, visit.verdicts)
        and is_filed(mailbox.rules, message, visit.folder)
    }
}

// It goes to the forwarding address and wherever a rule that runs sends it, and nowhere else.
spec fn is_sent_on(mailbox: Mailbox, message: Message, visit: Visit) -> Bool {
  every to: Address {
    visit.onward.has(to)
      == ((mailbox.forwarding is some(forwarding) and forwarding.to == to)
        or (mailbox.runs_rules() and visit.judgment.junk is none and any at, rule in mailbox.rules {
          runs(mailbox.rules, at, message) and rule.action.target() == to
        }))
  }
}

// It's where the deciding rule put it, or in the Inbox if no rule moved or redirected it.
pub spec fn is_filed(listed: [Rule], message: Message, folder: Text?) -> Bool {
  (every at, rule in listed {
    if decides(listed, at, message) {
      if rule.action is :move(name) { folder == name } else { folder is none }
    }
  }) and (folder == inbox or any at in 0..listed.size { decides(listed, at, message) })
}

// A mailbox that keeps a copy takes it for junk, for this reason: its sender is blocked, or else
// it's marked and its sender isn't safe.
pub spec fn is_junk_for(company: Company, mailbox: Mailbox, message: Message, why: Junk) -> Bool {
  mailbox.runs_rules() and domain_of(message.sender) != company.domain and match why {
    :blocked(party) =>
      speaks_for(mailbox.lists, party, message.sender) and mailbox.lists[party] == :blocked
    :marked(at) => catches(company, at, message)
      and company.filter[at].action == :mark
      and every party: Party { not speaks_for(mailbox.lists, party, message.sender) }
  }
}

pub fn handle(company: Company, address: Address, message: Message) -> Visit {
  claim result.address == address and obeys_settings(company, message, result)
  claim every to in result.onward {
    company.entries.get(address) is some(entry) and mentions(entry, to)
  }

  match company.entries.get(address) {
    some(:group(group))
      if group.accepts_outsiders or message.passes(:from_domain(company.domain)) => Visit {
        address,
        onward: group.members,
      }
    some(:group(_)) => Visit { address, is_refused: true }
    some(:mailbox(mailbox)) =>
      receive(mailbox, address, message, judgment_in(company, mailbox, message))
    none => Visit { address }
  }
}

pub fn judgment_in(company: Company, mailbox: Mailbox, message: Message) -> Judgment {
  claim every why: Junk {
    (result.junk == why) == is_junk_for(company, mailbox, message, why)
  }

  if not mailbox.runs_rules() or company.is_inside(message.sender) { return Judgment {} }
  judge(mailbox.lists, message.sender, mark_on(company, message))
}

fn receive(mailbox: Mailbox, address: Address, message: Message, judgment: Judgment) -> Visit {
  var onward = List<Address>()
  if mailbox.forwarding is some(forwarding) { onward.push(forwarding.to) }
  if not mailbox.runs_rules() { return Visit { address, onward } }
  if judgment.junk is not none {
    return Visit { address, folder: junk_folder, onward, judgment }
  }

  verdicts = rules.run(mailbox.rules, message)
  onward.append(rules.targets(mailbox.rules, verdicts))
  Visit { address, folder: rules.final_folder(mailbox.rules, verdicts), verdicts, onward, judgment }
}

// Mail from inside isn't quarantined, and is handled as if there were no filter and no lists.
pub proof fn inside_mail_is_untouched(company: Company, address: Address, message: Message) {
  require domain_of(message.sender) == company.domain
  claim not is_quarantined(company, message)
  claim if handle(company, address, message) returns visit {
    visit.judgment == Judgment {}
      and if company.entries.get(address) is some(:mailbox(mailbox)) {
        if receive(
          Mailbox { ..mailbox, lists: Map() },
          address,
          message,
          Judgment {},
        ) returns plain {
          visit == plain
        }
      }
  }
}
