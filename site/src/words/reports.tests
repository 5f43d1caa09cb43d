import ../demo/harbor_finch { at, original }
import ../mail/office { filter_rule, lists_of, rule_id }
import ../trace/fixes { Fix }

// The headline and the story, and then the responsible setting's owner, name and text.
fn told(caller: Str, cause: Cause, company: Company = original) -> List<Text> {
  report = report_on(company, at(caller), cause)
  setting = report.setting else panic("no setting is named")
  [
    report.headline,
    report.story,
    setting.owner.map(it => short(company, it)) else "the filter",
    setting.name,
    setting.text,
  ]
}

test "a rule that missed is named, and one that's off says so" {
  id = rule_id(at("invoices"), 1)
  expect told("marcus", :missed(id)) == [
    "Billing’s mailbox never passed it on",
    "This rule is what passes mail on toward Marcus, but the message didn’t match it.",
    "invoices@",
    "Billing’s rule 2, “Invoices to Marcus”",
    "If the subject contains “invoice”, forward a copy to marcus@.",
  ]
  expect told("marcus", :missed(id), Fix.turn_off(id).applied_to(original))[1]
    == "This rule is what passes mail on toward Marcus, but it’s turned off."
}

test "a redirect within the company is named, with no talk of an intruder" {
  expect told("tomas", :redirected(rule_id(at("tomas"), 1))) == [
    "A rule sent it to lena@",
    "It did get to Tomás’s mailbox, but a redirect leaves no copy behind.",
    "tomas@",
    "Tomás’s rule 2, “Away until March”",
    "For any message, redirect it to lena@.",
  ]
}

test "a setting on the way is named by its own address, and not by the caller's" {
  expect told("tomas", :forwarded(at("lena"))) == [
    "Lena’s mail all goes to cover@",
    "The mailbox keeps no copy, so none of its folders or rules ever saw the message.",
    "lena@",
    "Lena’s forwarding",
    "Forward everything to cover@, and keep no copy.",
  ]
  expect told("dana", :refused(at("jobs")))[2..]
    == ["jobs@", "Who may write to jobs@", "Only people inside the company."]
  expect told("sam", :left_out(at("sales")))[2..]
    == ["sales@", "The members of sales@", "Priya and Noor."]
}

fn wary() -> Company {
  var company = Company {
    ..original,
    filter: [filter_rule([], :mark), filter_rule([], :quarantine)],
  }

  company.known_mailbox(at("invoices")).lists = lists_of(blocked: ["out.example"])
  company
}

test "Quarantine and Junk are put down to a filter rule or a blocked entry" {
  expect told("sam", :quarantined(1), wary())[2..]
    == ["the filter", "Filter rule 2, “A filter rule”", "For any message, quarantine it."]
  expect told("sam", :junked(at("sam"), :marked(0)), wary())[1..] == [
    "It did get to Sam’s mailbox, where its sender is not on the safe list. So it went to Junk, and ran no rules.",
    "the filter",
    "Filter rule 1, “A filter rule”",
    "For any message, mark it as junk.",
  ]
  expect told(
    "marcus",
    :skipped(rule_id(at("invoices"), 1), :junk(:blocked(:domain("out.example")))),
    wary(),
  )
    == [
      "Billing’s mailbox took it for junk",
      "Rule 2, “Invoices to Marcus”, is what passes mail on toward Marcus. It never ran, because junk runs no rules.",
      "invoices@",
      "Billing’s blocked out.example",
      "If it’s from anyone at out.example, it’s junk.",
    ]
}
