import ./demo/harbor_finch { at, original }
import ./mail/delivery { Place, quarantine }
import ./mail/message { Detail }
import ./mail/office { rule_id }
import ./mail/rules { Rule, RuleId }
import ./words/remedies { fix_title }

type Step =
  | answer(Answer)
  | forget(Detail)
  | look(folder: Text, is_there: Bool)
  | look_in_quarantine(is_there: Bool)
  | add_rule(Rule)

test "a call reads back as it was, whatever was noted or taken back" (
  steps: List<Step>,
  chosen: KeptCause?,
  taken_back: List<Detail>,
) {
  var interview = Interview { company: original, caller: at("sam") }
  for step in steps {
    match step {
      // The page offers only the company's addresses.
      :answer(:address(text)) =>
        interview.answer(:address(original.entries.keys()[text.size % original.entries.size]))
      :answer(answer) => interview.answer(answer)
      :forget(detail) => interview.forget(detail)
      :look(folder, is_there) => interview.look(Place { mailbox: at("owen"), folder }, is_there)
      :look_in_quarantine(is_there) => interview.look(quarantine, is_there)
      :add_rule(rule) => interview.company.known_mailbox(at("owen")).rules.push(rule)
    }
  }

  call = Call { interview, chosen, taken_back }
  expect Call.from_text(at("sam"), call.to_text()) == call
}

test "a skipped rule's explanation is kept as it always was, and is the only one chosen" {
  id = rule_id(at("invoices"), 1)
  rule = `{"mailbox":"invoices@harborfinch.example","position":1}`
  forms: List<(Cause, Text)> = [
    (:skipped(id, :stop_rule(0)), `{"hidden":[RULE,0]}`),
    (:skipped(id, :junk(:marked(1))), `{"skipped":[RULE,{"marked":1}]}`),
    (:skipped(id, :forwarding), `{"bypassed":RULE}`),
  ]
  for (cause, form) in forms {
    chosen = `"chosen":` + form.replace("RULE", rule)
    text = `{"settings":{"entries":{},"has_lists":true},"answers":[],"looks":[],` + chosen + "}"
    call = Call.from_text(at("marcus"), text) else panic("it can be read")
    expect forms.map(it => it.0).filter(it => call.has_chosen(it)) == [cause]
    expect call.to_text().contains(chosen)
  }
}

test "a kept fix is read only if the page can name it and undo it" {
  owner = at(each("tomas", "lena", "jobs", "nobody"))
  id = RuleId { mailbox: owner, position: each<Size>(0, 1, 2) }
  fixes: List<Fix> = [
    :add_exception(id, :has_attachments),
    :turn_off(id),
    :turn_on(id),
    :forward_instead(id),
    :move_up(id, 0),
    :move_up(id, 2),
    :stop_stopping(id),
    :keep_copy(owner),
    :stop_forwarding(owner),
    :add_first_rule(owner, Rule { name: "A", conditions: [], action: :move("B") }),
    :accept_outsiders(owner),
    :add_member(owner, at("sam")),
    :add_filter_exception(id.position, :has_attachments),
    :turn_off_filter_rule(id.position),
    :unblock(owner, :domain("a.example")),
    :make_safe(owner, "xi@a.example"),
  ]
  for fix in fixes {
    call = Call { interview: Interview { company: original, caller: at("sam") }, applied: fix }
    if Call.from_text(at("sam"), call.to_text()) is none { continue }

    // Either of these panics if the fix's setting isn't there.
    _ = fix.applied_to(original)
    expect not fix_title(original, fix).is_empty()
  }
}
