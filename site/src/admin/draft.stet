// A rule while it's being written, and what's missing from it.
import unicode
import ../mail/company { Company }
import ../mail/filter { FilterAction, FilterRule }
import ../mail/junk { junk_folder }
import ../mail/message { Address, Test }
import ../mail/rules { Action, Condition, Rule, inbox }
import ../mail/subject { phrase_of }
import ../words/names { address_advice }
import ./book { AnyRule, Book }

pub table TestKind      | label: Str {
  subject_has           | "the subject contains"
  from                  | "it’s from"
  from_domain           | "it’s from anyone at"
  sent_to               | "it was sent to"
  has_attachments       | "it has attachments"
  has_large_attachments | "its attachments are over 10 MB"
}

pub table ActionKind | label: Str {
  move               | "move it to"
  forward            | "forward a copy to"
  redirect           | "redirect it to"
}

pub type Sense = when | unless

// `text` is the phrase, address or domain, for a kind of test that has one.
pub data Clause { sense: Sense = :when, kind: TestKind = :subject_has, text: Text = "" }

pub data RuleDraft {
  name: Text = "",
  clauses: List<Clause> = [Clause {}],
  action: ActionKind = :move,
  folder: Text = "",
  to: Address = "",
  stops: Bool = false,
  is_on: Bool = true,
  // A filter rule has this in place of the action, its folder or address, and the stop.
  filter_action: FilterAction? = none,
}

pub table Gap | advice: Str {
  name        | "Give the rule a name."
  clause      | "Fill in each condition, or remove it."
  sender      | address_advice
  folder      | "Name the folder to move it to."
  address     | "Choose the address to send it to."
}

pub fn RuleDraft.blank(book: Book) -> RuleDraft {
  RuleDraft { filter_action: if book == :filter { :quarantine } else { none } }
}

pub fn RuleDraft.of(written: AnyRule) -> RuleDraft {
  match written {
    :inbox(rule) => draft_of(rule)
    :filter(rule) => RuleDraft {
      name: rule.name,
      clauses: rule.conditions.map(it => clause_of(it)),
      is_on: rule.is_on,
      filter_action: rule.action,
    }
  }
}

fn draft_of(rule: Rule) -> RuleDraft {
  draft = RuleDraft {
    name: rule.name,
    clauses: rule.conditions.map(it => clause_of(it)),
    stops: rule.stops,
    is_on: rule.is_on,
  }

  match rule.action {
    :move(folder) => RuleDraft { ..draft, folder }
    :forward(to) => RuleDraft { ..draft, action: :forward, to }
    :redirect(to) => RuleDraft { ..draft, action: :redirect, to }
  }
}

fn clause_of(condition: Condition) -> Clause {
  sense: Sense = if condition.is_exception { :unless } else { :when }
  match condition.test {
    :subject_has(text) => Clause { sense, kind: :subject_has, text }
    :from(text) => Clause { sense, kind: :from, text }
    :from_domain(text) => Clause { sense, kind: :from_domain, text }
    :sent_to(text) => Clause { sense, kind: :sent_to, text }
    :has_attachments => Clause { sense, kind: :has_attachments }
    :has_large_attachments => Clause { sense, kind: :has_large_attachments }
  }
}

// `folders` are those that the mailbox has already, so that "inbox" doesn't make a second Inbox.
pub fn RuleDraft.finish(self, company: Company, folders: [Text]) -> AnyRule fails Gap {
  name = filled(@name, :name)
  conditions = @clauses.map(clause => Condition {
    test: test_of(company, clause),
    is_exception: clause.sense == :unless,
  })

  if @filter_action is some(chosen) {
    return :filter(FilterRule { name, conditions, action: chosen, is_on: @is_on })
  }

  action: Action = match @action {
    :move => {
      typed = filled(@folder, :folder)
      :move(folders.first_where(folder => unicode.equals_no_case(folder, typed)) else typed)
    }
    :forward => :forward(filled(@to, :address))
    :redirect => :redirect(filled(@to, :address))
  }

  :inbox(Rule { name, conditions, action, stops: @stops, is_on: @is_on })
}

fn test_of(company: Company, clause: Clause) -> Test fails Gap {
  match clause.kind {
    :subject_has => :subject_has(phrase_of(filled(clause.text, :clause)))
    :from => :from(company.parse_sender(filled(clause.text, :clause)) else fail Gap.sender)
    :from_domain => :from_domain(filled(clause.text, :clause))
    :sent_to => :sent_to(filled(clause.text, :clause))
    :has_attachments => :has_attachments
    :has_large_attachments => :has_large_attachments
  }
}

fn filled(text: Str, gap: Gap) -> Text fails Gap {
  trimmed = unicode.trim(text)
  if trimmed.is_empty() { fail gap }
  trimmed
}

pub fn folders_of(rules: [Rule]) -> List<Text> {
  var folders: List<Text> = [inbox, "Deleted Items", junk_folder]
  for rule in rules {
    if rule.action is :move(folder) and not folders.has(folder) { folders.push(folder) }
  }

  folders
}
