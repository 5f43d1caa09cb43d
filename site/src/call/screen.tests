// Plays walk-ins under tangled settings, and reads back every list that the page draws. It has to
// show all that the trace works out, and trace/model.tests checks that the trace is right.
import random
import test_tabs { BrowserTab, css }
import ../demo/harbor_finch { ines, original }
import ../demo/samples { samples }
import ../mail/company { Company, Forwarding }
import ../mail/delivery { Ending, deliver, ending, ends_in_quarantine, route }
import ../mail/graph { reach }
import ../mail/message { Address, Attachments, Detail, Test }
import ../mail/random_office { pick }
import ../mail/rules { Action, Condition, Rule }
import ../trace/cases { Case, addresses_visited }
import ../trace/interview { Answer }
import ../trace/preview { Preview, previews }
import ../trace/questions { Question, open_questions }
import ../words/asking { prompt }
import ../words/caveats { caveats }
import ../words/names { ending_name, listed, local_part, noun, place_name, short }
import ../words/remedies { fix_title }
import ../words/reports { report_on }
import ./page
import ./steps { copy_summary, open_with }

test "the page shows every folder, explanation, loop, fix and moved sample" with test_tabs {
  set_time_limit(120s)
  var rng = random.new(each(0..24))
  caller = pick(edit rng, original.mailboxes())
  var call = Interview { company: tangled(edit rng, caller), caller }
  tab = open_with(call.company, "/callers/{local_part(caller)}")
  loop {
    found = survey(call) else panic("too many")
    stage = stage_of(call, found)
    check_any_address_can_be_given(tab, call, stage)
    match stage {
      :ask(question) => {
        expect page.heading(tab) == [prompt(question.detail)]
        call.answer(give_answer(tab, edit rng, call.company, found, question.detail))
      }
      :look(places) => {
        read_rules(tab, call.company, found.remaining)
        expect page.places(tab) == places.map(it => place_name(call.company, it))
        (place, is_there) = (pick(edit rng, places), rng.below(2) == 0)
        tab.click(
          "{if is_there { "It’s" } else { "It isn’t" }} in {place_name(call.company, place)}"
        )
        call.look(place, is_there)
      }
      :conclude(explanations) => return read_explanations(tab, call, explanations)
      :dead_end => {
        expect page.heading(tab) == ["No setting explains that"]
        return
      }
    }
  }
}

// Until the address is known, every step has a button for each of the company's, in the question or
// behind the offer.
fn check_any_address_can_be_given(tab: BrowserTab, call: Interview, stage: Stage) {
  is_asked = stage is :ask(Question { detail: :address, .. })
  is_offered = call.address is none and not is_asked
  expect tab.is_visible("Give the address") == is_offered
  if is_offered { tab.click("Give the address") }
  if is_offered or is_asked {
    expect tab.texts(css(".addresses button")).sorted()
      == call.company.entries.keys().map(it => short(call.company, it)).sorted()
  }

  if is_offered { tab.click("Give the address") }
}

// The company, with more forwards and rules than anyone should have. The caller has the most.
fn tangled(edit rng: random.Rng, caller: Address) -> Company {
  var company = original
  tests: List<Test> = [
    :from(ines),
    :sent_to(at("everyone")),
    :subject_has("sale"),
    :has_attachments,
    :has_large_attachments,
  ]

  for number in 0..10 {
    edit mailbox =
      company.known_mailbox(if number < 4 { caller } else { pick(edit rng, original.mailboxes()) })
    to = pick(edit rng, original.entries.keys())
    if rng.below(5) == 0 {
      mailbox.forwarding = Forwarding { to, keeps_copy: rng.below(4) > 0 }
      continue
    }

    action: Action = match rng.below(5) {
      0 | 1 => :forward(to)
      2 => :redirect(to)
      else => :move("Later")
    }

    conditions: List<Condition> = [Condition { test: pick(edit rng, tests) }]
    mailbox.rules.push(Rule { name: "Rule {number}", conditions, action, stops: rng.below(4) == 0 })
  }

  company
}

// Most answers are "Don't know", since that leaves the longest lists.
fn give_answer(
  tab: BrowserTab,
  edit rng: random.Rng,
  company: Company,
  found: Survey,
  detail: Detail,
) -> Answer {
  if detail == :address {
    expect tab.texts(css(".choices:not(.others) button"))
      == found.ways.map(it => short(company, it))
  }

  if rng.below(3) > 0 {
    tab.click("Don’t know")
    return :unknown(detail)
  }

  match detail {
    :address => {
      address = pick(edit rng, if rng.below(3) > 0 { found.ways } else { company.entries.keys() })
      tab.click(short(company, address))
      :address(address)
    }
    :sender => {
      tab.type("Sender", "ines")
      tab.press("enter")
      :sender(ines)
    }
    :subject => {
      tab.type("Subject", "Wholesale")
      tab.press("enter")
      :subject("Wholesale")
    }
    :attachments => {
      kind = pick(edit rng, Attachments.all)
      tab.click(kind.label)
      :attachments(kind)
    }
  }
}

fn read_rules(tab: BrowserTab, company: Company, cases: [Case]) {
  met = addresses_visited(cases).filter(address => company.mailbox(address) is not none)
  is_inside = cases.all(case => company.is_inside(case.facts.example().sender))
  var names: List<Text> = if is_inside { [] } else { company.filter.map(rule => rule.name) }
  for address in met {
    mailbox = company.known_mailbox(address)
    names.append(mailbox.lists.map((party, standing) => "{standing.label}: {party.text()}"))
    names.append(mailbox.rules.map(rule => rule.name))
  }

  expect tab.texts(css(".path-rule strong")) == names
}

fn read_explanations(tab: BrowserTab, call: Interview, explanations: [Explanation]) {
  check_summaries_keep_every_doubt(tab)
  if explanations.size == 1 { return read_explanation(tab, call, explanations[0]) }

  open = open_questions(call.company, explanations.flat_map(explanation => explanation.cases))
  for detail in Detail.all {
    expect tab.is_visible("Ask about the {noun(detail)} again")
      == open.any(it => it.detail == detail)
  }

  for at, explanation in explanations {
    tab.click("Explanation {at + 1}")
    read_explanation(tab, call, explanation)
  }
}

// It goes by the page alone: whatever that leaves open, each explanation's summary does too.
fn check_summaries_keep_every_doubt(tab: BrowserTab) {
  labels = tab.texts(css("[role=tab]"))
  if labels.is_empty() {
    copied = copy_summary(tab).join("\n")
    check_doubts(tab, copied)
    expect not copied.contains("explanation")
    return
  }

  advice = tab.texts(css(".step > .muted"))[0].replace("They all fit what’s known.", "")
  var copies = List<Text>(), names = List<Text>()
  for label in labels {
    tab.click(label)
    copied = copy_summary(tab).join("\n")
    check_doubts(tab, copied)
    copies.push(copied)
    names.extend(tab.texts(css(".headline, .culprit strong")))
  }

  for copied in copies {
    expect copied.starts_with("This is one of {labels.size} possible explanations.{advice}\n")
    expect names.all(name => copied.contains(name))
  }
}

// The summary has each doubt of the explanation on show.
fn check_doubts(tab: BrowserTab, copied: Str) {
  lines = copied.lines()
  for remark in tab.texts(css(".caveat, .endings p")) { expect lines.has(remark) }
  for place in page.endings(tab) {
    name = place.strip_suffix(" (perhaps)") else continue
    expect lines.has("May have ended up: {name}") and not lines.has("Ended up: {name}")
  }

  expect lines.count(line => line.starts_with("Looped"))
    == page.loop_titles(tab).count(title => title.starts_with("It went"))
  for member in page.loop_members(tab) {
    name = member.strip_suffix(" (perhaps)") else continue
    expect copied.contains(" {name}{original.domain} (perhaps)")
  }
}

fn read_explanation(tab: BrowserTab, call: Interview, explanation: Explanation) {
  company = call.company
  expect page.blamed(tab).first()
    == report_on(company, call.caller, explanation.cause).setting?.name
  expect page.caveats(tab) == caveats(call, explanation)
  expect tab.count(css(".loop")) == explanation.loops().size
  expect page.loop_members(tab) == explanation.loops().flat_map(
    its_loop => its_loop.members.map(
      it => "{short(company, it)}{if its_loop.doubtful.has(it) { " (perhaps)" } else { "" }}"
    )
  )
  expect page.endings(tab) == explanation.endings(company)
    .map(it => "{ending_name(company, it.what)}{if it.is_certain { "" } else { " (perhaps)" }}")
  check_no_copy_is_hidden(tab, company, explanation.cases)
  read_rules(tab, company, explanation.cases)

  all = previews(call, explanation, samples)
  expect page.fixes(tab) == all.map(tried => fix_title(company, tried.fix))
  for tried in all {
    tab.click(fix_title(company, tried.fix))
    read_preview(tab, company, tried)
  }
}

// Wherever a copy really ends up, the page lists that, or names an address that it went on from.
fn check_no_copy_is_hidden(tab: BrowserTab, company: Company, cases: [Case]) {
  (shown, remarks) = (page.endings(tab), page.about_endings(tab).join(" "))
  for case in cases {
    real = deliver(company, case.facts.example())
    named = real.map(visit => visit.address).filter(it => remarks.contains(" {short(company, it)}"))
    beyond = reach(route(real), named)
    if ends_in_quarantine(real) { expect shown == ["Quarantine"] }
    for visit in real {
      name = ending_name(company, ending(company, visit) else continue)
      expect shown.has(name) or shown.has("{name} (perhaps)") or beyond.has(visit.address)
      expect not remarks.contains("Nowhere")
    }
  }
}

fn read_preview(tab: BrowserTab, company: Company, tried: Preview) {
  expect tab.texts(css(".preview p.alert")) == tried.loops.map(
    members => "It could still loop through {listed(members.map(it => short(company, it)))}."
  )

  expect tab.texts(css(".preview .alert li")) == tried.sample_loops.map(
    warning => "“{samples[warning.sample].subject.line}” would go round {listed(warning.members.map(it => short(company, it)))}."
  )

  moved = tried.moves.map(move => samples[move.sample])
  expect page.moved(tab) == moved.map(sample => sample.subject.line)
  expect tab.texts(css(".moves strong + small"))
    == moved.map(it => "From {company.name_of(it.sender)} to {short(company, it.address)}")
  expect page.lost(tab) == tried.moves.filter_map(move => spelled(company, move.lost))
  expect page.gained(tab) == tried.moves.filter_map(move => spelled(company, move.gained))
}

fn spelled(company: Company, endings: [Ending]) -> Text? {
  if endings.is_empty() { none } else { endings.map(it => ending_name(company, it)).join(", ") }
}
