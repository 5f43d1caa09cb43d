# Where Did That Email Go

An employee insists that a message never arrived. This page is the help desk interview that finds it. It follows the message through a made-up company's groups, forwards and inbox rules, says where it landed and which setting sent it there, and previews a fix on sample mail.

It's written in Stet, whose pages are experimental and have been tried mostly in Chromium. It runs in the browser, with no server.

    stet run --watch    # serves it at http://127.0.0.1:8080 (needs Node 22.15 or later)
    stet prove          # proves the claims
    stet test           # runs the tests
    stet release        # writes the site to site/dist

A host has to serve index.html for every path, such as /tickets/101.

## How to use it

1. **Take a ticket.** There are seven, each with a real message behind it. Or take a walk-in from anyone, and make up the message yourself.
2. **Answer the questions.** Each says which setting it's for, and "Don't know" is an answer. The map and the list of rules narrow as you go.
3. **Look in the folders** that are left, and say whether it's there. Any answer or look can be taken back.
4. **Try a fix.** Each says whether it would work, and lists the sample messages that it would also move.

In **Settings** you can write, reorder and turn off rules, forward a mailbox, and change a group. Changes are kept in the browser. A call's notes last until the page is reloaded.

## How mail works here

The brief leaves these open, so they're this page's own choices.

- Each rule acts on what the earlier ones left, so the last one to move or redirect a message decides where it is. A forward sends a copy, and a redirect leaves none.
- A mailbox's forwarding comes before its rules, which don't run if it keeps no copy.
- A rule's phrase ignores case, and may be part of a word: "sale" is in "Wholesale".
- The address is the one that the sender wrote to, however the message was passed on.
- An address handles a message once and drops any later copy, which is what ends a loop. Loops that share an address are reported as one.
- An unknown sender is any of the company's people or listed contacts, one of whom is "Anyone else outside". An unknown address is any that leads to the caller. If the message turns up nowhere, the page asks about the other groups.
- Copies that a group gives to colleagues are ignored, unless those colleagues are on the way to or from the caller.
- If an unknown subject leaves more than 3,000 cases, the page insists on the subject. That takes about ten rules on one path that look for different phrases and don't stop.
- A ticket counts as fixed when its message, sent again, would get to the caller's Inbox.

## The rules, and what's proved

The proofs are for any company and any message, and cover the calls that return. They don't show that the code never panics.

| Rule | Proved | Only tested |
|-|-|-|
| Rules run in their listed order, and a stop rule hides all later ones. | A rule runs just when it matches and no stop rule above it does. Nothing below a matching stop rule decides the folder or sends the message on. | Whether a condition matches, and what a group or a mailbox's forwarding does. |
| An unknown detail keeps both paths open. | If the answers and looks are true, the caller's folder that really holds the message is among those that the page works out, and so is any folder in another mailbox that it follows. A folder that was searched in vain never is. | That no impossible folder is listed, which other mailboxes are followed, and that the page gives up only past 3,000 cases. |
| It asks only when a setting on the path depends on the answer. | A question about a rule is asked only if that rule runs in one remaining case, and fails on that detail in another. One about a closed group is asked only if it refuses in one and accepts in another. None of these is repeated. | That it asks enough to reach one cause, when the address is worth asking, and the two last resorts above. |
| Forwarding loops are reported with every address involved. | In the links that a message took, every circle is inside one reported loop, and a loop has only addresses that lead to each other. | Merging the loops of several cases, and the warning in Settings. |
| A fix lists each sample message that it would also move. | A sample is listed just when its endings differ before and after, with exactly those that it loses and gains. | That a fix makes the change that its title says, naming each copy's ending, and whether the fix brings the missing message back. |
| The conclusion names the responsible rule. | The rule that decides a message's folder is the last that ran and moved or redirected it. | Choosing the cause, and its wording. |

Nothing that's drawn is proved. Page tests play all seven tickets and read back the questions, folders, map and previews. trace/model.tests plays interviews in random companies beside a slow model of delivery.

## The code

It's in site/src.

| | |
|-|-|
| mail/ | Messages, rules, delivery and loops |
| trace/ | The interview: the cases that are open, questions, causes, fixes and previews |
| demo/ | The company, its sample mail and the tickets |
| words/ | The sentences that the page says about all of those |
| call/, map/, admin/ | The call screen, its map, and the settings screen |
| desk.stet, settings.stet | The state: calls under way, and the saved settings |

The page uses Stet's look, icons, avatar, dialog, tabs, toasts, tooltips, combobox, sortable, zoomable and data_table. It leaves tree_view, since routes join and loop and so aren't a tree, and extra/undo, since any one answer can be taken back and not just the latest.
