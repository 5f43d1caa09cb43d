// What it takes for a cause to be true. It's worded from the settings and the message, and not from
// the way that causes.stet picks one.
import ../mail/company { Company, Entry, Mailbox, mentions }
import ../mail/delivery { Place, has_visited, is_delivery, lands_in }
import ../mail/filter { catches, is_quarantined }
import ../mail/handling { Visit, is_junk_for, obeys_settings }
import ../mail/junk { Junk, junk_folder }
import ../mail/message { Address, Message, domain_of }
import ../mail/rules { Rule, RuleId, decides, inbox, runs }
import ./cases { agree, is_sealed }
import ./causes { Cause, Skipper }
import ./facts { Facts }
import ./forks { meets }

// The cause is true of this message, which made these visits.
pub spec fn explains(
  company: Company,
  caller: Address,
  message: Message,
  visits: [Visit],
  cause: Cause,
) -> Bool {
  opaque

  if is_quarantined(company, message) {
    cause is :quarantined(position) and catches(company, position, message)
  } else if has_visited(visits, caller) {
    company.entries.get(caller) is some(:mailbox(mailbox))
      and explains_arrival(company, mailbox, caller, message, visits, cause)
  } else if cause is :left_out(address) {
    address == message.address
      and (is_cut_off(company, address, caller)
        or (company.entries.get(address) is some(:group(_))
          and is_not_for(company, message, caller)))
  } else {
    cause.owner() is some(owner) and has_visited(visits, owner) and any to: Address {
      is_untried_way(company, caller, visits, to) and blocks(company, message, cause, to)
    }
  }
}

// The message got to the caller's mailbox, and this is what became of it there.
pub spec fn explains_arrival(
  company: Company,
  mailbox: Mailbox,
  caller: Address,
  message: Message,
  visits: [Visit],
  cause: Cause,
) -> Bool {
  match cause {
    :in_inbox => lands_in(visits, Place { mailbox: caller, folder: inbox })
    :junked(address, why) => address == caller
      and is_junk_for(company, mailbox, message, why)
      and lands_in(visits, Place { mailbox: caller, folder: junk_folder })
    :filed(id) => id.mailbox == caller
      and gets_to_rules(company, mailbox, message)
      and decides(mailbox.rules, id.position, message)
      and mailbox.rules[id.position].action is :move(folder)
      and folder != inbox
      and lands_in(visits, Place { mailbox: caller, folder })
    :redirected(id) => id.mailbox == caller
      and gets_to_rules(company, mailbox, message)
      and decides(mailbox.rules, id.position, message)
      and mailbox.rules[id.position].action is :redirect(_)
    :forwarded(address) => address == caller and not mailbox.runs_rules()
    else => false
  }
}

// The mailbox keeps a copy, and doesn't take it for junk.
pub spec fn gets_to_rules(company: Company, mailbox: Mailbox, message: Message) -> Bool {
  mailbox.runs_rules() and every why: Junk { not is_junk_for(company, mailbox, message, why) }
}

// The blamed setting keeps the message from going on to this address.
pub spec fn blocks(company: Company, message: Message, cause: Cause, to: Address) -> Bool {
  cause.owner() is some(owner) and match company.entries.get(owner) {
    some(:group(group)) => cause is :refused(_)
      and group.members.has(to)
      and not group.accepts_outsiders
      and domain_of(message.sender) != company.domain
    some(:mailbox(mailbox)) => holds_back(company, mailbox, message, cause, to)
    none => false
  }
}

pub spec fn holds_back(
  company: Company,
  mailbox: Mailbox,
  message: Message,
  cause: Cause,
  to: Address,
) -> Bool {
  listed = mailbox.rules
  match cause {
    :skipped(id, by) => sends_to(listed, id, to)
      and listed[id.position].is_on
      and skips(company, mailbox, message, by, id.position)
    :missed(id) => sends_to(listed, id, to) and not listed[id.position].matches(message)
    else => false
  }
}

// This setting keeps the mailbox from trying the rule at this position on the message.
spec fn skips(
  company: Company,
  mailbox: Mailbox,
  message: Message,
  by: Skipper,
  position: Size,
) -> Bool {
  match by {
    :stop_rule(stop) => gets_to_rules(company, mailbox, message)
      and stop < position
      and mailbox.rules[stop].stops
      and runs(mailbox.rules, stop, message)
    :junk(why) => is_junk_for(company, mailbox, message, why)
    :forwarding => not mailbox.runs_rules()
  }
}

spec fn sends_to(listed: [Rule], id: RuleId, to: Address) -> Bool {
  id.position < listed.size and listed[id.position].action.target() == to
}

// Of the causes that are true of the message, this is a fair one to name, given the facts. The last
// three rules are for a message that never got to the caller.
pub spec fn is_fair(
  company: Company,
  caller: Address,
  facts: Facts,
  message: Message,
  visits: [Visit],
  cause: Cause,
) -> Bool {
  opaque

  skipped_rule_could_match(company, facts, cause)
    and if not has_visited(visits, caller) {
      blames_only_a_hold_up(company, caller, facts, visits, cause)
        and blames_a_hold_up_first(company, caller, message, visits, cause)
        and spares_rules_for_other_mail(company, caller, facts, visits, cause)
    }
}

// No setting is blamed for skipping a rule that's off, or known not to match.
pub spec fn skipped_rule_could_match(company: Company, facts: Facts, cause: Cause) -> Bool {
  if cause is :skipped(id, _) {
    company.entries.get(id.mailbox) is some(:mailbox(mailbox))
      and id.position < mailbox.rules.size
      and could_match(facts, mailbox.rules[id.position])
  }
}

// Whatever kind of setting is blamed for holding it up, it could have been meant to go on there.
spec fn blames_only_a_hold_up(
  company: Company,
  caller: Address,
  facts: Facts,
  visits: [Visit],
  cause: Cause,
) -> Bool {
  cause is :missed(_) | :left_out(_)
    or (cause.owner() is some(owner) and any like: Message {
      facts.fits(like) and is_held_up_at(company, caller, visits, owner, like)
    })
}

// If the message was meant to go on and was held up, the blame goes to such a setting.
spec fn blames_a_hold_up_first(
  company: Company,
  caller: Address,
  message: Message,
  visits: [Visit],
  cause: Cause,
) -> Bool {
  if any visit in visits {
    is_held_up_at(company, caller, visits, visit.address, message)
  } {
    cause is not :missed(_) | :left_out(_)
  }
}

// Nobody's rule for other mail is blamed when the caller just isn't in the group.
spec fn spares_rules_for_other_mail(
  company: Company,
  caller: Address,
  facts: Facts,
  visits: [Visit],
  cause: Cause,
) -> Bool {
  if meets_only_other_rules(company, caller, facts, visits) { cause == :left_out(facts.address) }
}

// It was sent to a group, and all that lay between it and the caller were rules that couldn't match
// it, in mailboxes that no rule had to pass it on to.
pub spec fn meets_only_other_rules(
  company: Company,
  caller: Address,
  facts: Facts,
  visits: [Visit],
) -> Bool {
  company.entries.get(facts.address) is some(:group(_)) and every visit in visits {
    every to: Address {
      if is_untried_way(company, caller, visits, to)
          and company.entries.get(visit.address) is some(entry)
          and mentions(entry, to) {
        needs_no_rule(company, visits, facts.address, visit.address)
          and every like: Message { not (facts.fits(like) and would_send(entry, like, to)) }
      }
    }
  }
}

// Groups and forwarding alone took the message from one address to the other.
pub spec fn needs_no_rule(company: Company, visits: [Visit], from: Address, to: Address) -> Bool {
  every closed: List<Address> {
    if closed.has(from) and every visit in visits {
      every next in visit.onward {
        if closed.has(visit.address) and hands_on(company, visit.address, next) { closed.has(next) }
      }
    } {
      closed.has(to)
    }
  }
}

pub spec fn hands_on(company: Company, from: Address, to: Address) -> Bool {
  match company.entries.get(from) {
    some(:mailbox(mailbox)) => mailbox.forwarding is some(forwarding) and forwarding.to == to
    else => true
  }
}

// It wouldn't get to the caller even if every group were open, and every rule were on and
// unskipped.
pub spec fn is_not_for(company: Company, message: Message, caller: Address) -> Bool {
  any ways: List<Address> {
    ways.has(caller) and not ways.has(message.address) and every from, entry in company.entries {
      every to in ways {
        if would_send(entry, message, to) { ways.has(from) }
      }
    }
  }
}

// It would go on to this address, if nothing were closed, off or skipped.
pub spec fn would_send(entry: Entry, message: Message, to: Address) -> Bool {
  match entry {
    :group(group) => group.members.has(to)
    :mailbox(mailbox) => (mailbox.forwarding is some(forwarding) and forwarding.to == to)
      or any rule in mailbox.rules {
        rule.action.target() == to and meets(message, rule.conditions)
      }
  }
}

pub spec fn could_match(facts: Facts, rule: Rule) -> Bool {
  any message: Message { facts.fits(message) and rule.matches(message) }
}

// A group's members, or a rule that matches the message, would have taken it to an untried way.
pub spec fn is_held_up_at(
  company: Company,
  caller: Address,
  visits: [Visit],
  address: Address,
  message: Message,
) -> Bool {
  any to: Address {
    is_untried_way(company, caller, visits, to) and is_meant_for(company, address, message, to)
  }
}

pub spec fn is_meant_for(company: Company, from: Address, message: Message, to: Address) -> Bool {
  match company.entries.get(from) {
    some(:group(group)) => group.members.has(to)
    some(:mailbox(mailbox)) => any rule in mailbox.rules {
      rule.action.target() == to and rule.matches(message)
    }
    none => false
  }
}

// The message never got to this address, and from there the settings lead to the caller without
// going back to where it has been. So it's in every set that has the caller and all such ways into
// itself.
pub spec fn is_untried_way(
  company: Company,
  caller: Address,
  visits: [Visit],
  way: Address,
) -> Bool {
  not has_visited(visits, way) and every ways: List<Address> {
    if ways.has(caller) and has_untried_ways_in(company, visits, ways) { ways.has(way) }
  }
}

pub spec fn has_untried_ways_in(company: Company, visits: [Visit], ways: [Address]) -> Bool {
  every from, entry in company.entries {
    every to in ways {
      if mentions(entry, to) and not has_visited(visits, from) { ways.has(from) }
    }
  }
}

// No chain of settings, on or off, leads from this address to the caller.
pub spec fn is_cut_off(company: Company, address: Address, caller: Address) -> Bool {
  any ways: List<Address> {
    is_sealed(company, ways) and ways.has(caller) and not ways.has(address)
  }
}

// The message got past the filter. The visits are its own, and any that are missing have no way to
// the caller.
pub spec fn is_part_of_delivery(
  company: Company,
  caller: Address,
  message: Message,
  visits: [Visit],
) -> Bool {
  not is_quarantined(company, message)
    and (every visit in visits { obeys_settings(company, message, visit) })
    and (has_visited(visits, message.address) or is_cut_off(company, message.address, caller))
    and every visit in visits {
      every to in visit.onward { has_visited(visits, to) or is_cut_off(company, to, caller) }
    }
}

pub proof fn outsiders_are_cut_off(company: Company, caller: Address, ways: List<Address>) {
  require is_sealed(company, ways) and ways.has(caller)
  claim every address: Address { ways.has(address) or is_cut_off(company, address, caller) }
}

// If no visit would send the message to an untried way, nothing takes it to the caller.
pub proof fn is_kept_out(
  company: Company,
  caller: Address,
  message: Message,
  visits: [Visit],
  untried: List<Address>,
) {
  require untried.has(caller) and not untried.has(message.address)
  require has_untried_ways_in(company, visits, untried)
  require every visit in visits {
    every to in untried {
      if company.entries.get(visit.address) is some(entry) { not would_send(entry, message, to) }
    }
  }

  claim is_not_for(company, message, caller)
}

// A case has only the followed visits, but a cause that's true of those is true of them all.
pub proof fn followed_visits_are_enough(
  company: Company,
  caller: Address,
  followed: List<Address>,
  message: Message,
  real: [Visit],
  visits: [Visit],
  cause: Cause,
) {
  require is_sealed(company, followed) and followed.has(caller)
  require is_delivery(company, message, real) and agree(followed, real, visits)
  require not is_quarantined(company, message)
  claim is_part_of_delivery(company, caller, message, visits)
  claim if explains(company, caller, message, visits, cause) {
    explains(company, caller, message, real, cause)
  }

  outsiders_are_cut_off(company, caller, followed)
  prove every folder: Text {
    lands_in(visits, Place { mailbox: caller, folder })
      == lands_in(real, Place { mailbox: caller, folder })
  }

  prove every address: Address {
    has_visited(visits, address) == (has_visited(real, address) and followed.has(address))
  }

  prove every way: Address {
    if is_untried_way(company, caller, visits, way) { is_untried_way(company, caller, real, way) }
  } by {
    prove every ways: List<Address> {
      if ways.has(caller) and has_untried_ways_in(company, real, ways) { ways.has(way) }
    } by {
      // Only a followed address leads to a followed one, so the others can be dropped.
      spec near: List<Address> = ways.filter(address => followed.has(address))
      prove near.has(caller) and has_untried_ways_in(company, visits, near)
    }
  }
}
