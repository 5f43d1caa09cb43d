import ../demo/harbor_finch { at, ines, original }
import ../mail/office { filter_rule, lists_of, rule_id }
import ../mail/rules { Condition, Rule }
import ../trace/preview { Effect }
import ./settings { forwarding_text }

// An address's settings, a line for each.
fn read_out(company: Company, owner: Str) -> List<Text> {
  if company.group(at(owner)) is some(group) {
    door: Text = if group.accepts_outsiders { "open" } else { "closed" }
    return group.members.map(member => short(company, member)) + [door]
  }

  mailbox = company.known_mailbox(at(owner))
  var lines = mailbox.rules.map(rule => if rule.is_on { rule_text(company, rule) } else { "off" })
  if mailbox.forwarding is some(forwarding) {
    lines.insert(0, forwarding_text(company, forwarding))
  }

  lines
}

// The fix's title, and then the settings that it leaves.
fn tried(fix: Fix, owner: Str, company: Company = original) -> List<Text> {
  [fix_title(company, fix)].map(title => title) + read_out(fix.applied_to(company), owner)
}

const parking = "If its attachments are over 10 MB, move it to Large files, and stop."
const passing_on = "If the subject contains “invoice”, forward a copy to marcus@."

test "a fix to one rule does what its title says, and leaves the other" {
  (first, second) = (rule_id(at("invoices"), 0), rule_id(at("invoices"), 1))
  expect tried(:add_exception(second, :from(ines)), "invoices") == [
    "Skip “Invoices to Marcus” when it’s from Inês Duarte",
    parking,
    "If the subject contains “invoice”, unless it’s from Inês Duarte, forward a copy to marcus@.",
  ]
  expect tried(:stop_stopping(first), "invoices") == [
    "Let later rules run after “Park big files”",
    "If its attachments are over 10 MB, move it to Large files.",
    passing_on,
  ]
  expect tried(:forward_instead(rule_id(at("tomas"), 1)), "tomas") == [
    "Have “Away until March” forward a copy instead",
    "If the subject contains “refund”, move it to Refunds, and stop.",
    "For any message, forward a copy to lena@.",
  ]
  expect tried(:turn_off(second), "invoices")
    == ["Turn off Billing’s rule “Invoices to Marcus”", parking, "off"]

  both_off = Fix.turn_off(first).applied_to(Fix.turn_off(second).applied_to(original))
  expect tried(:turn_on(second), "invoices", both_off)
    == ["Turn on Billing’s rule “Invoices to Marcus”", "off", passing_on]
}

test "a fix to the order of the rules does what its title says" {
  expect tried(:move_up(rule_id(at("invoices"), 1), 0), "invoices")
    == ["Move “Invoices to Marcus” above “Park big files”", passing_on, parking]

  rule = Rule {
    name: "Files",
    conditions: [Condition { test: :has_attachments }],
    action: :move("Files"),
  }

  expect tried(:add_first_rule(at("invoices"), rule), "invoices") == [
    "Give Billing a new first rule, “Files”",
    "If it has attachments, move it to Files.",
    parking,
    passing_on,
  ]
}

test "a fix to a forward or a group does what its title says" {
  expect tried(:keep_copy(at("lena")), "lena")
    == ["Keep a copy in Lena’s mailbox", "Forward everything to cover@, and keep a copy."]
  expect tried(:stop_forwarding(at("lena")), "lena") == ["Turn off Lena’s forwarding"]
  expect tried(:accept_outsiders(at("jobs")), "jobs")
    == ["Let anyone write to jobs@", "dana@", "open"]
  expect tried(:add_member(at("jobs"), at("sam")), "jobs")
    == ["Add Sam to jobs@", "dana@", "sam@", "closed"]
}

test "a rewritten rule is shown as it would be, and not as it was" {
  expect rule_after(original, :stop_stopping(rule_id(at("invoices"), 0)))
    == "If its attachments are over 10 MB, move it to Large files."
}

fn said(effect: Effect, other_folders: List<Text>) -> Text {
  fix = Fix.stop_forwarding(at("lena"))
  effect_text(original, at("lena"), Preview {
    fix,
    effect,
    other_folders,
    loops: [],
    moves: [],
    sample_loops: [],
  })
}

test said {
  :works, []            => "A message like this one would get to Lena’s Inbox."
  :may_work, []         => "Whether it would get to Lena’s Inbox depends on details that aren’t known."
  :may_work, ["A", "B"] => "It might get to Lena’s Inbox, or go to A or B. That depends on details that aren’t known."
  :fails_to_work, []    => "It still wouldn’t get to Lena’s Inbox."
}

test "a fix says which of two rules that share a name it's for" {
  var company = original
  company.known_mailbox(at("marcus")).rules[1].name = "Bank mail"
  expect [0, 1].map(
    position => fix_title(company, :turn_off(rule_id(at("marcus"), Size(position))))
  )
    == [
      "Turn off Marcus’s rule “Bank mail” (number 1)",
      "Turn off Marcus’s rule “Bank mail” (number 2)",
    ]
}

test "a fix to the filter does what its title says, and leaves the other rule" {
  company = Company { ..original, filter: [filter_rule([], :quarantine), filter_rule([], :mark)] }
  (skip, off) = (Fix.add_filter_exception(1, :from(ines)), Fix.turn_off_filter_rule(1))
  expect fix_title(company, skip) == "Skip “A filter rule” (number 2) when it’s from Inês Duarte"
  expect rule_after(company, skip)
    == "For any message, unless it’s from Inês Duarte, mark it as junk."
  expect skip.applied_to(company).filter[0] == company.filter[0]
  expect fix_title(company, off) == "Turn off the filter rule “A filter rule” (number 2)"
  expect off.applied_to(company).filter.map(rule => rule.is_on) == [true, false]
}

test "a fix to a mailbox's lists does what its title says" {
  var company = original
  company.known_mailbox(at("sam")).lists = lists_of(blocked: ["a.example", "b.example"])
  (unblock, trust) = (Fix.unblock(at("sam"), :domain("a.example")), Fix.make_safe(at("sam"), ines))
  expect fix_title(company, unblock) == "Remove a.example from Sam’s blocked senders"
  expect unblock.applied_to(company).known_mailbox(at("sam")).lists
    == lists_of(blocked: ["b.example"])
  expect fix_title(company, trust) == "Make Inês Duarte a safe sender for Sam"
  expect trust.applied_to(company).known_mailbox(at("sam")).lists
    == lists_of(blocked: ["a.example", "b.example"], safe: [ines])
}
