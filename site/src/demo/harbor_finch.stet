// The made-up company: a coffee roaster whose mail settings have been left to grow wild.
import ../mail/company { Company, Contact, Entry, Forwarding, Group, Mailbox }
import ../mail/filter { FilterAction, FilterRule }
import ../mail/message { Address, Test }
import ../mail/rules { Action, Condition, Rule }

pub const name = "Harbor & Finch Coffee"
const domain = "harborfinch.example"

pub fn at(local_part: Str) -> Address { "{local_part}@{domain}" }

pub const ines = "ines@cafelumen.example"
pub const mateo = "mateo@fincaclara.example"
pub const bank = "alerts@tidewaterbank.example"
pub const tracking = "tracking@northstar.example"
pub const customs = "customs@northstar.example"
pub const offers = "offers@cupdepot.example"
pub const job_board = "matches@jobharbor.example"
pub const yusuf = "yusuf.demir@postbox.example"
pub const greta = "greta.lind@postbox.example"

// Nobody is listed at this address, but Settings offers it, and its domain, to try things with.
pub const elsewhere = "someone@elsewhere.example"

const contacts: List<Contact> = [
  Contact { name: "Inês Duarte", address: ines },
  Contact { name: "Mateo Quispe", address: mateo },
  Contact { name: "Tidewater Bank", address: bank },
  Contact { name: "Northstar Tracking", address: tracking },
  Contact { name: "Northstar Customs Desk", address: customs },
  Contact { name: "Cup Depot", address: offers },
  Contact { name: "JobHarbor", address: job_board },
  Contact { name: "Yusuf Demir", address: yusuf },
  Contact { name: "Greta Lind", address: greta },
]

pub const original = set_up()

fn set_up() -> Company {
  var company = Company {
    domain,
    contacts,
    entries: Map.of(mailboxes() + groups(), entry => entry),
    filter: [
      filter_rule("Fake password resets", :subject_has("password"), :quarantine),
      filter_rule("Too good to be true", :subject_has("free"), :mark),
    ],
  }

  company.known_mailbox(at("elif")).lists[:domain("fincaclara.example")] = :safe
  company.known_mailbox(at("invoices")).lists[:domain("cafelumen.example")] = :blocked
  company
}

fn mailboxes() -> List<(Address, Entry)> {
  [
    mailbox("priya", "Priya Raman", "Wholesale accounts", [
      stop_rule("From the boss", :from(at("noor")), :move("Inbox")),
      rule("Shop offers", :subject_has("sale"), :move("Promotions")),
      rule("Company news", :sent_to(at("everyone")), :move("Announcements")),
    ]),
    mailbox("marcus", "Marcus Bell", "Finance", [
      rule("Bank mail", :from_domain("tidewaterbank.example"), :move("Bank")),
      rule("Statements", :subject_has("statement"), :move("Bank")),
    ]),
    (
      at("lena"),
      :mailbox(Mailbox {
        name: "Lena Vogt",
        role: "Customer care",
        forwarding: Forwarding { to: at("cover"), keeps_copy: false },
      }),
    ),
    mailbox("tomas", "Tomás Ferreira", "Customer care", [
      stop_rule("I handle refunds", :subject_has("refund"), :move("Refunds")),
      Rule { name: "Away until March", conditions: [], action: :redirect(at("lena")) },
    ]),
    mailbox("dana", "Dana Okafor", "People and hiring", [
      rule("Job boards", :from_domain("jobharbor.example"), :move("Job boards")),
    ]),
    mailbox("sam", "Sam Whitlock", "Apprentice roaster", []),
    mailbox("owen", "Owen Pryce", "Head roaster", []),
    mailbox("elif", "Elif Kaya", "Logistics", [
      rule("Shipping line", :from_domain("northstar.example"), :move("Tracking")),
      Rule {
        name: "Outside paperwork",
        conditions: [
          Condition { test: :has_attachments },
          Condition { test: :from_domain(domain), is_exception: true },
        ],
        action: :move("Paperwork"),
      },
      rule("Automatic notices", :subject_has("notice"), :move("Deleted Items")),
    ]),
    mailbox("noor", "Noor Haddad", "Managing director", [
      stop_rule("Backup", :subject_has("payment"), :redirect("nh.backup@quickmail.example")),
      rule("Sales chatter", :sent_to(at("sales")), :move("Sales")),
    ]),
    mailbox("invoices", "Billing desk", "Shared mailbox", [
      stop_rule("Park big files", :has_large_attachments, :move("Large files")),
      rule("Invoices to Marcus", :subject_has("invoice"), :forward(at("marcus"))),
    ]),
  ]
}

fn groups() -> List<(Address, Entry)> {
  [
    group("everyone", "Everyone", ["sales", "support", "roastery", "marcus", "dana", "sam"]),
    group("sales", "Sales", ["priya", "noor"]),
    group("support", "Support", ["lena", "tomas"]),
    group("cover", "Holiday cover", ["tomas"]),
    group("roastery", "Roastery", ["owen", "elif"]),
    group("jobs", "Jobs", ["dana"], accepts_outsiders: false),
  ]
}

fn mailbox(local_part: Str, owner: Str, role: Str, rules: List<Rule>) -> (Address, Entry) {
  (at(local_part), :mailbox(Mailbox { name: owner, role, rules }))
}

fn group(
  local_part: Str,
  title: Str,
  members: [Str],
  accepts_outsiders: Bool = true,
) -> (Address, Entry) {
  (
    at(local_part),
    :group(Group { name: title, members: members.map(member => at(member)), accepts_outsiders }),
  )
}

fn rule(title: Str, test: Test, action: Action) -> Rule {
  Rule { name: title, conditions: [Condition { test }], action }
}

fn stop_rule(title: Str, test: Test, action: Action) -> Rule {
  Rule { ..rule(title, test, action), stops: true }
}

fn filter_rule(title: Str, test: Test, action: FilterAction) -> FilterRule {
  FilterRule { name: title, conditions: [Condition { test }], action }
}
