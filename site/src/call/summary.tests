// The copied summary is read away from the page, so it has to be no surer than the page is.
import test_tabs { open_tab }
import ./page
import ./steps { copy_summary, enter }

with test_tabs

test "one of two explanations says so, and names the other, until the address settles it" {
  tab = open_tab("/callers/lena")
  enter(tab, "Sender", "Greta Lind")
  enter(tab, "Subject", "Refund for a torn bag")
  for step in ["Don’t know", "It’s in Tomás › Refunds"] { tab.click(step) }
  expect page.heading(tab) == ["There are 2 possible explanations"]

  opening = "This is one of 2 possible explanations. Finding out the address could settle it."
  forwarded: List<Text> = [
    "Lena’s mail all goes to cover@. The mailbox keeps no copy, so none of its folders or rules ever saw the message.",
    "Responsible: Lena’s forwarding. Forward everything to cover@, and keep no copy.",
    "Ended up: Tomás › Refunds",
  ]
  first = copy_summary(tab)
  expect first[0] == opening and first[1..4] == forwarded
  expect first.last()
    == "Or else: A stop rule held it in Tomás’s mailbox. Responsible in that case: Tomás’s rule 1, “I handle refunds”."

  tab.click("Explanation 2")
  second = copy_summary(tab)
  expect second[0] == opening and second[2].starts_with("Responsible: Tomás’s rule 1")
  expect second.last()
    == "Or else: Lena’s mail all goes to cover@. Responsible in that case: Lena’s forwarding."

  for step in ["Give the address", "support@"] { tab.click(step) }
  expect copy_summary(tab) == forwarded
}
