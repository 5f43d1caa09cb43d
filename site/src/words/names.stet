// What the page calls addresses, folders and rules.
import text_search
import ../mail/company { Company, rule_at }
import ../mail/delivery { Ending, Place }
import ../mail/junk { Party }
import ../mail/message { Address, Detail }
import ../mail/rules { RuleId }
import ../trace/interview { Sender }

pub const address_advice = "An address needs one @, with text on both sides and no spaces."

pub fn local_part(address: Str) -> Str { address.cut('@').0 }

// The company's own addresses are written without their domain, as in "sales@".
pub fn short(company: Company, address: Address) -> Text {
  if company.is_inside(address) { "{local_part(address)}@" } else { address }
}

// A person's first name, or else the address.
pub fn who(company: Company, address: Address) -> Text {
  mailbox = company.mailbox(address) else return short(company, address)
  mailbox.name.cut(' ').0
}

pub fn whose(company: Company, address: Address) -> Text { "{who(company, address)}’s" }

pub fn sender_name(company: Company, sender: Sender) -> Text {
  if sender is :known(address) { company.name_of(address) } else { "Anyone else outside" }
}

// The listed senders whose name or address has this text in it.
pub fn senders_matching(company: Company, typed: Str) -> List<Address> {
  company.senders()
    .filter(sender => text_search.contains("{company.name_of(sender)} {sender}", typed.trim()))
}

pub fn place_name(company: Company, place: Place) -> Text {
  mailbox = place.mailbox else return place.folder
  "{who(company, mailbox)} › {place.folder}"
}

pub fn ending_name(company: Company, ending: Ending) -> Text {
  match ending {
    :landed(place) => place_name(company, place)
    :refused(group) => "Bounced by {short(company, group)}"
    :left_company(to) => "Sent outside to {to}"
    :no_such_address(to) => "Bounced, as there’s no {short(company, to)}"
  }
}

// A loop goes by its addresses, as in: lena@, cover@ and tomas@
pub fn loop_name(company: Company, members: [Address]) -> Text {
  listed(members.map(member => short(company, member)))
}

// As in: Priya’s rule 2, “Shop offers”
pub fn rule_name(company: Company, id: RuleId) -> Text {
  "{whose(company, id.mailbox)} rule {id.position + 1}, “{rule_at(company, id).name}”"
}

// As in: Filter rule 2, “Too good to be true”
pub fn filter_rule_name(company: Company, position: Size) -> Text {
  "Filter rule {position + 1}, “{company.filter[position].name}”"
}

// As in: Billing’s blocked cafelumen.example
pub fn entry_name(company: Company, mailbox: Address, party: Party) -> Text {
  "{whose(company, mailbox)} {company.known_mailbox(mailbox).lists[party].name} {party.text()}"
}

pub table noun(detail: Detail) -> Str {
  :address     => "address"
  :sender      => "sender"
  :subject     => "subject"
  :attachments => "attachments"
}

// As in "a, b or c".
pub fn listed(items: [Text], conjunction: Str = "and") -> Text {
  require not items.is_empty()

  last = items[items.size - 1]
  if items.size == 1 { last } else { "{items[..items.size - 1].join(", ")} {conjunction} {last}" }
}
