// The copied summary is read away from the page, so it has to be no surer than the page is.
import test_tabs { open_tab }
import ./page
import ./steps { copy_summary, enter, solve }

with test_tabs

test "the summary can be copied, and the setting is a click away" {
  tab = solve(101, "Priya › Promotions")
  expect copy_summary(tab).join("\n") == """
    A rule moved it to Promotions. It did get to Priya’s mailbox, and this was the last rule to move it.
    Responsible: Priya’s rule 2, “Shop offers”. If the subject contains “sale”, move it to Promotions.
    Ended up: Priya › Promotions
    It may also have gone to noor@. Colleagues’ copies aren’t followed.
    """

  tab.click("See it in the settings")
  expect tab.address() == "/settings/priya"
  tab.back()
  expect page.heading(tab) == ["A rule moved it to Promotions"]
}

test "the summary names the mark and the safe entry, though neither is responsible" {
  tab = open_tab("/callers/elif")
  enter(tab, "Sender", "Mateo Quispe")
  enter(tab, "Subject", "Freeze warning")
  for step in ["Attachments, up to 10 MB", "It’s in Elif › Paperwork"] { tab.click(step) }
  expect copy_summary(tab)[2..5] == [
    "Marked as junk by: Filter rule 2, “Too good to be true”",
    "Matched: Elif’s safe fincaclara.example",
    "Ended up: Elif › Paperwork",
  ]

  for step in ["Change the subject", "Don’t know"] { tab.click(step) }
  expect copy_summary(tab)[2..4] == [
    "May have been marked as junk by: Filter rule 2, “Too good to be true”",
    "May have matched: Elif’s safe fincaclara.example",
  ]
}

test "the summary names a responsible filter rule or entry just once" {
  (number, place, responsible) = each<(Int, Text, Text)>(
    (
      108,
      "Quarantine",
      "Filter rule 1, “Fake password resets”. If the subject contains “password”, quarantine it.",
    ),
    (
      109,
      "Owen › Junk",
      "Filter rule 2, “Too good to be true”. If the subject contains “free”, mark it as junk.",
    ),
    (
      110,
      "Billing › Junk",
      "Billing’s blocked cafelumen.example. If it’s from anyone at cafelumen.example, it’s junk.",
    ),
  )
  tab = solve(number, place)
  expect copy_summary(tab)[1..3] == ["Responsible: {responsible}", "Ended up: {place}"]
}

test "one of two explanations says so, and names the other, until the address settles it" {
  tab = open_tab("/callers/lena")
  enter(tab, "Sender", "Greta Lind")
  enter(tab, "Subject", "Refund for a torn bag")
  for step in ["Don’t know", "It’s in Tomás › Refunds"] { tab.click(step) }
  expect page.heading(tab) == ["There are 2 possible explanations"]

  opening = "This is one of 2 possible explanations. Finding out the address could settle it."
  forwarded: List<Text> = [
    "Lena’s mail all goes to cover@. The mailbox keeps no copy, so none of its folders or rules ever saw the message.",
    "Responsible: Lena’s forwarding. Forward everything to cover@, and keep no copy.",
    "Ended up: Tomás › Refunds",
  ]
  first = copy_summary(tab)
  expect first[0] == opening and first[1..4] == forwarded
  expect first.last()
    == "Or else: A stop rule held it in Tomás’s mailbox. Responsible in that case: Tomás’s rule 1, “I handle refunds”."

  tab.click("Explanation 2")
  second = copy_summary(tab)
  expect second[0] == opening and second[2].starts_with("Responsible: Tomás’s rule 1")
  expect second.last()
    == "Or else: Lena’s mail all goes to cover@. Responsible in that case: Lena’s forwarding."

  for step in ["Give the address", "support@"] { tab.click(step) }
  expect copy_summary(tab) == forwarded
}
