// The made-up company with some of its settings changed, for the page's tests.
import ../mail/company { Company, Forwarding }
import ../mail/rules { Condition, Rule }
import ./harbor_finch { at, original }

pub fn unfiltered() -> Company { Company { ..original, filter: [] } }

pub fn empty_roastery() -> Company {
  var company = original
  company.known_group(at("roastery")).members.clear()
  company
}

// Sam files everything. He also sends it into Lena's loop, and any attachments into one of Owen's.
pub fn two_loops() -> Company {
  var company = original
  company.known_group(at("everyone")).members.retain(member => member != at("sam"))
  company.known_mailbox(at("owen")).forwarding = Forwarding { to: at("roastery"), keeps_copy: true }
  company.known_mailbox(at("sam")).rules = [
    Rule { name: "To Lena", conditions: [], action: :forward(at("lena")) },
    Rule {
      name: "To Owen",
      conditions: [Condition { test: :has_attachments }],
      action: :forward(at("owen")),
    },
    Rule { name: "Put off", conditions: [], action: :move("Later") },
  ]
  company
}

// Every sample gets to Sam, who files it.
pub fn everything_to_sam() -> Company {
  var company = unfiltered()
  for address in original.mailboxes() {
    company.known_mailbox(address).forwarding = Forwarding { to: at("sam"), keeps_copy: true }
  }

  company.known_group(at("jobs")).accepts_outsiders = true
  edit sam = company.known_mailbox(at("sam"))
  sam.forwarding = none
  sam.rules = [Rule { name: "Put off", conditions: [], action: :move("Later") }]
  company
}
