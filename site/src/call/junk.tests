// Calls about mail that the filter or a mailbox's lists caught.
import test_tabs { BrowserTab, css, open_tab }
import ../demo/variants { unfiltered }
import ./page
import ./steps { copy_summary, enter, hear_out, look_in, open_with, raise_last_rule, walk_in }

with test_tabs

const fake_resets = "Filter rule 1, “Fake password resets”"
const too_good = "Filter rule 2, “Too good to be true”"

// Each fix's title and badge, and then each sample that it moves, from where and to where.
fn try_each_fix(tab: BrowserTab) -> List<Text> {
  var lines = List<Text>()
  for title in page.fixes(tab) {
    tab.click(title)
    parts = tab.texts(css(".is-chosen .badge, .moves strong, .moves del, .moves ins"))
    lines.push("{title} | {parts.join(" | ")}")
  }

  lines
}

test "a quarantined message is found there, and its fix outlasts a reload and can be undone" {
  tab = open_tab("/tickets/108")
  hear_out(tab)
  expect page.places(tab) == ["Quarantine"]
  tab.click("Open Quarantine")
  expect tab.texts(css(".mail .subject"))
    == ["Your password expires today", "Your password for the roasting course"]
  tab.click("It’s here")
  expect page.blamed(tab) == [fake_resets]

  skip = "Skip “Fake password resets” when it’s from courses@roastschool.example"
  expect try_each_fix(tab) == [
    "{skip} | Fixes it",
    "Turn off the filter rule “Fake password resets” | Fixes it | Your password expires today | Quarantine | Marcus › Inbox",
  ]

  for step in [skip, "Apply this fix"] { tab.click(step) }
  tab.reload()
  expect open_tab("/").texts(css(".ticket:has(.badge) h3")) == ["Locked out of class"]
  for step in ["Undo the fix", "See it in the settings"] { tab.click(step) }
  expect tab.texts(css(".rule p"))[0] == "If the subject contains “password”, quarantine it."
  expect tab.is_disabled("Reset the company")
}

test "the filter asks for the sender first, and its first rule that matches decides" {
  tab = open_tab("/callers/sam")
  expect page.heading(tab) == ["Who sent it?"]
  enter(tab, "Sender", "Owen Pryce")
  expect page.places(tab) == ["Sam › Inbox"]

  tab.click("Change the sender")
  enter(tab, "Sender", "Anyone else outside")
  tab.click("Don’t know")
  expect page.places(tab) == ["Quarantine", "Sam › Junk", "Sam › Inbox"]
  tab.click("Change the subject")
  enter(tab, "Subject", "Free password check")
  expect page.places(tab) == ["Quarantine"]

  raise_last_rule(open_tab("/settings/filter"))
  expect page.places(tab) == ["Sam › Junk"]
}

test "a filter rule that's off lets the message through, and nothing is blamed" {
  tab = open_tab("/settings/filter")
  tab.click("Fake password resets is on")
  tab.visit("/tickets/108")
  hear_out(tab)
  expect page.places(tab) == ["Sam › Inbox"]
  expect tab.texts(css(".path-rule strong")) == ["Fake password resets", "Too good to be true"]
  expect page.rule_badges(tab) == ["Off", "Doesn’t match"]

  look_in(tab, "Sam › Inbox", true)
  lines = copy_summary(tab)
  expect lines[0].starts_with("It’s in Sam’s Inbox. No setting got in its way.")
  expect not lines.any(line => line.contains("Responsible"))
}

test "a mark is blamed for junk, unless the sender is safe in that mailbox" {
  tab = open_tab("/tickets/109")
  hear_out(tab)
  expect page.places(tab) == ["Owen › Junk"]
  look_in(tab, "Owen › Junk", true)
  expect page.blamed(tab) == [too_good]
  expect try_each_fix(tab) == [
    "Skip “Too good to be true” when the subject contains “freeze” | Fixes it",
    "Skip “Too good to be true” when it’s from Mateo Quispe | Fixes it",
    "Make Mateo Quispe a safe sender for Owen | Fixes it",
    "Turn off the filter rule “Too good to be true” | Fixes it | Free lids with every order | Owen › Junk | Owen › Inbox",
  ]

  elifs = walk_in("elif", "roastery@", "Mateo Quispe", "Freeze warning for the harvest")
  expect page.places(elifs) == ["Elif › Inbox"]
}

test "a blocked entry is blamed for the forward that junk skipped, and either fix closes the ticket" {
  tab = open_tab("/tickets/110")
  hear_out(tab)
  expect tab.texts(css(".folders small")) == ["Put there by the blocked cafelumen.example"]
  look_in(tab, "Billing › Junk", true)
  expect page.blamed(tab) == ["Billing’s blocked cafelumen.example"]
  expect not tab.is_visible("Did it have attachments?")

  trust = "Make Inês Duarte a safe sender for Billing"
  unblock = "Remove cafelumen.example from Billing’s blocked senders"
  expect try_each_fix(tab) == [
    "{trust} | Might fix it",
    "{unblock} | Might fix it | Our spring menu | Billing › Junk | Billing › Inbox",
  ]

  for step in [each(trust, unblock), "Apply this fix", "Help desk"] { tab.click(step) }
  expect tab.texts(css(".ticket:has(.badge) h3")) == ["Another unpaid bill"]
}

test "junk is blamed with a caveat if the rule that it skipped may not have matched" {
  tab = open_with(unfiltered(), "/callers/marcus")
  expect page.reason(tab)
    == ["Only some mail for Marcus goes through Billing’s mailbox, which has settings of its own."]
  tab.click("invoices@")
  enter(tab, "Sender", "Inês Duarte")
  expect page.heading(tab) == ["There’s one folder to look in"]

  tab.click("It’s in Billing › Junk")
  caveat = "Rule 2 might not have matched even if the message weren’t junk."
  expect page.blamed(tab) == ["Billing’s blocked cafelumen.example"]
  expect page.caveats(tab) == [caveat] and copy_summary(tab).last() == caveat
}

test "a sender whom the caller has blocked can be made safe, which moves less than unblocking" {
  tab = open_tab("/callers/invoices")
  enter(tab, "Sender", "Inês Duarte")
  enter(tab, "Subject", "Hello")
  tab.click("It’s in Billing › Junk")
  expect page.heading(tab) == ["Billing has blocked its sender"]
  expect try_each_fix(tab) == [
    "Make Inês Duarte a safe sender for Billing | Might fix it",
    "Remove cafelumen.example from Billing’s blocked senders | Might fix it | Our spring menu | Billing › Junk | Billing › Inbox",
  ]
}

test "a safe address beats its blocked domain, but not the filter's Quarantine" {
  settings = open_tab("/settings/dana")
  enter(settings, "New blocked sender", " PostBox.example ")
  enter(settings, "New safe sender", "greta.lind@postbox.example")
  for (sender, subject, place) in [
    ("Yusuf Demir", "Hello", "Dana › Junk"),
    ("Greta Lind", "Hello", "Dana › Inbox"),
    ("kai@mail.postbox.example", "Hello", "Dana › Inbox"),
    ("Greta Lind", "My password", "Quarantine"),
  ] {
    tab = walk_in("dana", "dana@", sender, subject)
    expect page.places(tab) == [place]
  }
}

test "forwarding comes before junk, and the next mailbox judges its own copy" {
  settings = open_tab("/settings/owen")
  settings.type("Forward everything to", "elif@")
  tab = walk_in("owen", "owen@", "Mateo Quispe", "Free samples")
  expect page.places(tab) == ["Owen › Junk", "Elif › Inbox"]

  settings.click("Keep a copy")
  expect page.places(tab) == ["Elif › Inbox"]
  tab.click("It’s in Elif › Inbox")
  expect page.blamed(tab) == ["Owen’s forwarding"]
}

test "junk goes round no loop, and a fix that would let it warns of that" {
  tab = walk_in("tomas", "support@", "Greta Lind", "Free refill?")
  tab.click("It’s in Tomás › Junk")
  expect page.blamed(tab) == [too_good] and tab.count(css(".loop")) == 0

  tab.click("Make Greta Lind a safe sender for Tomás")
  expect tab.texts(css(".is-chosen .badge")) == ["Not enough"]
  expect page.warnings(tab) == ["It could still loop through lena@, cover@ and tomas@."]
}

test "a closed group bounces a marked message, but never sees a quarantined one" {
  tab = walk_in("dana", "jobs@", "Yusuf Demir", "Password")
  expect page.places(tab) == ["Quarantine"]
  tab.click("It’s in Quarantine")
  expect page.endings(tab) == ["Quarantine"] and not tab.is_visible("Bounced")

  marked = walk_in("dana", "jobs@", "Yusuf Demir", "Free to start in May")
  expect page.heading(marked) == ["jobs@ turned it away"]
}

test "Quarantine is blamed though the caller isn't in the group, and its fixes aren't enough" {
  tab = walk_in("sam", "sales@", "Greta Lind", "Password")
  tab.click("It’s in Quarantine")
  expect page.blamed(tab) == [fake_resets]
  expect page.fix_badges(tab) == ["Not enough", "Not enough"]
}

test "a fix that leaves it to a later filter rule says where it would go" {
  raise_last_rule(open_tab("/settings/filter"))
  tab = walk_in("sam", "sam@", "Anyone else outside", "Free password check")
  tab.click("It’s in Sam › Junk")
  expect tab.texts(css(".effect"))
    == ["It still wouldn’t get to Sam’s Inbox, but could go to Quarantine."]
}
