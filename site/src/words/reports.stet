// What a conclusion says of each cause, and of the setting that's responsible.
import ../mail/company { Company, rule_at, ways_to }
import ../mail/junk { Junk }
import ../mail/message { Address }
import ../mail/rules { Rule, RuleId }
import ../trace/causes { Cause, Skipper }
import ./names { entry_name, filter_rule_name, listed, rule_name, short, who, whose }
import ./settings { entry_text, filter_rule_text, forwarding_text, rule_text }

// The setting that's responsible, and what it says. A filter rule has no owner.
pub data Setting { owner: Address?, name: Text, text: Text }

pub data Report { stamp: Text, headline: Text, story: Text, setting: Setting? = none }

pub fn report_on(company: Company, caller: Address, cause: Cause) -> Report {
  match cause {
    :in_inbox => Report {
      stamp: "Delivered",
      headline: "It’s in {whose(company, caller)} Inbox",
      story: "No setting got in its way. Check that the Inbox isn’t filtered, or sorted in some odd order.",
    }
    :quarantined(position) => quarantined(company, position)
    :junked(mailbox, why) => junked(company, mailbox, why)
    :filed(id) => filed(company, id)
    :redirected(id) => redirected(company, id)
    :forwarded(mailbox) => forwarded(company, mailbox)
    :refused(group) => refused(company, caller, group)
    :skipped(id, by) => skipped(company, caller, id, by)
    :missed(id) => missed(company, caller, id)
    :left_out(address) => left_out(company, caller, address)
  }
}

fn rule_setting(company: Company, id: RuleId) -> Setting {
  Setting {
    owner: id.mailbox,
    name: rule_name(company, id),
    text: rule_text(company, rule_at(company, id)),
  }
}

fn filter_setting(company: Company, position: Size) -> Setting {
  Setting {
    owner: none,
    name: filter_rule_name(company, position),
    text: filter_rule_text(company, company.filter[position]),
  }
}

fn junk_setting(company: Company, mailbox: Address, why: Junk) -> Setting {
  match why {
    :marked(position) => filter_setting(company, position)
    :blocked(party) => Setting {
      owner: mailbox,
      name: entry_name(company, mailbox, party),
      text: entry_text(company, party, :blocked),
    }
  }
}

fn quarantined(company: Company, position: Size) -> Report {
  Report {
    stamp: "Quarantined",
    headline: "The company filter quarantined it",
    story: "It came from outside, and this was the first filter rule to match. It got to no group or mailbox, and the sender got no bounce.",
    setting: filter_setting(company, position),
  }
}

fn junked(company: Company, mailbox: Address, why: Junk) -> Report {
  (headline, reason) = match why {
    :blocked(_) => ("{who(company, mailbox)} has blocked its sender", "blocked")
    :marked(_) => ("The company filter marked it as junk", "not on the safe list")
  }

  Report {
    stamp: "Junk",
    headline,
    story: "It did get to {whose(company, mailbox)} mailbox, where its sender is {reason}. So it went to Junk, and ran no rules.",
    setting: junk_setting(company, mailbox, why),
  }
}

fn filed(company: Company, id: RuleId) -> Report {
  :move(folder) = rule_at(company, id).action else panic("only a move files a message")
  Report {
    stamp: "Misfiled",
    headline: "A rule moved it to {folder}",
    story: "It did get to {whose(company, id.mailbox)} mailbox, and this was the last rule to move it.",
    setting: rule_setting(company, id),
  }
}

fn redirected(company: Company, id: RuleId) -> Report {
  to = rule_at(company, id).action.target() else panic("a redirect has a target")
  var story =
    "It did get to {whose(company, id.mailbox)} mailbox, but a redirect leaves no copy behind."
  if not company.is_inside(to) {
    story.add(
      " If {who(company, id.mailbox)} didn’t make this rule, someone else has the password."
    )
  }

  Report {
    stamp: "Redirected",
    headline: "A rule sent it to {short(company, to)}",
    story,
    setting: rule_setting(company, id),
  }
}

fn forwarded(company: Company, mailbox: Address) -> Report {
  forwarding = company.known_mailbox(mailbox).forwarding else panic("the mailbox is forwarded")
  Report {
    stamp: "Forwarded",
    headline: "{whose(company, mailbox)} mail all goes to {short(company, forwarding.to)}",
    story: "The mailbox keeps no copy, so none of its folders or rules ever saw the message.",
    setting: Setting {
      owner: mailbox,
      name: "{whose(company, mailbox)} forwarding",
      text: forwarding_text(company, forwarding),
    },
  }
}

fn refused(company: Company, caller: Address, group: Address) -> Report {
  Report {
    stamp: "Bounced",
    headline: "{short(company, group)} turned it away",
    story: "The sender is outside the company, so they got a bounce and {who(company, caller)} got nothing.",
    setting: Setting {
      owner: group,
      name: "Who may write to {short(company, group)}",
      text: "Only people inside the company.",
    },
  }
}

fn skipped(company: Company, caller: Address, id: RuleId, by: Skipper) -> Report {
  match by {
    :stop_rule(position) => Report {
      stamp: "Held up",
      headline: "A stop rule held it in {whose(company, id.mailbox)} mailbox",
      story: never_ran(company, caller, id, "a rule above it said to stop"),
      setting: rule_setting(company, RuleId { ..id, position }),
    }
    :junk(why) => Report {
      stamp: "Held up",
      headline: "{whose(company, id.mailbox)} mailbox took it for junk",
      story: never_ran(company, caller, id, "junk runs no rules"),
      setting: junk_setting(company, id.mailbox, why),
    }
    :forwarding => Report {
      ..forwarded(company, id.mailbox),
      story: never_ran(company, caller, id, "forwarding that keeps no copy skips every rule"),
    }
  }
}

fn never_ran(company: Company, caller: Address, id: RuleId, reason: Str) -> Text {
  "Rule {id.position + 1}, “{rule_at(company, id).name}”, is what passes mail on toward {who(company, caller)}. It never ran, because {reason}."
}

fn missed(company: Company, caller: Address, id: RuleId) -> Report {
  trouble = if rule_at(company, id).is_on {
    "the message didn’t match it"
  } else {
    "it’s turned off"
  }

  Report {
    stamp: "Held up",
    headline: "{whose(company, id.mailbox)} mailbox never passed it on",
    story: "This rule is what passes mail on toward {who(company, caller)}, but {trouble}.",
    setting: rule_setting(company, id),
  }
}

fn left_out(company: Company, caller: Address, address: Address) -> Report {
  (name, list) = (who(company, caller), short(company, address))
  story = if ways_to(company, caller).has(address) {
    "Mail to that address gets to {name} only by way of a rule that this message doesn’t match."
  } else {
    "Nothing leads from that address to {whose(company, caller)} mailbox."
  }

  group = company.group(address) else return Report {
    stamp: "Wrong address",
    headline: "It went to {list}, and not to {name}",
    story,
  }

  members = group.members.map(member => who(company, member))
  Report {
    stamp: "Not on the list",
    headline: "{name} isn’t in {list}",
    story,
    setting: Setting {
      owner: address,
      name: "The members of {list}",
      text: if members.is_empty() { "Nobody." } else { "{listed(members)}." },
    },
  }
}
