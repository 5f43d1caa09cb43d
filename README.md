# Where Did That Email Go

An employee insists that a message never arrived. This page is the help desk interview that finds it. It follows the message through a made-up company's filter, groups, forwards, junk lists and inbox rules. Then it says where the message landed and which setting sent it there, and previews a fix on sample mail.

It runs in the browser, with no server. It's written in Stet, whose pages are experimental and have been tried mostly in Chromium.

## Take your first call

You need Stet, and Node 22.15 or later. Run this in the project's folder, and open http://127.0.0.1:8080.

    stet run --watch

1. Press **Take the next call**. This is ticket 101, in which Priya is missing an order from a café.
2. Press **Note that down** after each of three questions. Priya doesn't know where the message was sent, but it's from Inês Duarte, and its subject is "Wholesale order for February".
3. The page says that it could be in 2 folders. Press **Open** beside Priya › Promotions, see the message, and press **It's here**.
4. The page concludes "A rule moved it to Promotions", and blames Priya's rule 2, "Shop offers". That rule looks for "sale", which is part of "Wholesale".
5. Under **Try a fix**, choose **Skip "Shop offers" when the subject contains "wholesale"**. It says "Fixes it", and shows that one sample, "Wholesale prices on lids, this week only", would also move from Promotions to the Inbox.
6. Press **Apply this fix**. The page says "Fix applied" and offers to undo it, and **Help desk** now says "1 of 10 fixed".

Each of the ten tickets has a real message behind it. You can also take a walk-in from anyone, and make up the message yourself. In **Settings** you can write, reorder and turn off inbox and filter rules, forward a mailbox, block senders or make them safe, and change a group.

## What's proved, and what's only tested

The proofs hold for any company and any message. They use three words:

- A *case* is one way that the message could have gone, given what isn't known.
- An *explanation* is a cause, together with the cases in which it's the one.
- An address is *followed* if the call traces the message there. The caller's always is, and so is any that leads to it.

Nothing that's drawn is proved. The proofs stop at the functions that the call screen draws from, and don't show that the code never panics. Reading what's typed, finding an address's domain, and whether a message meets a rule's conditions are only tested. So are saving, applying and undoing a change, and keeping a call, which every answer and look goes through.

**Delivery.** It's proved that a rule runs just when it matches and nothing skips it, that the last rule to move or redirect a message decides its folder, and that mailboxes and groups pass it on to just the addresses that their settings give. It's proved which messages are quarantined and which are junk, that they go no further except by the forwarding of junk, and that the filter and the lists never touch mail from inside. An entry that would cover an insider is proved to be refused. Which safe entry is said to have spared a message is only tested.

**Unknown details.** It's proved that the open cases cover exactly the messages that fit the answers and looks, and that the places left to search are the unsearched ones where those cases put it, in Quarantine or a followed mailbox. True answers and looks never rule out the caller's folder that it's in. Nor do they rule out Quarantine when it's there, if the address was given or leads to the caller. A few words fit just the subjects that contain them, leave the other answers and looks alone, and are noted and recalled as only a part of the subject. It's only tested which other mailboxes are followed, whether a look agrees with a case, that some real subject fits each case, and that ignoring capitals treats a piece of a subject as it does the whole.

**Questions.** It's proved that the page asks only for the reasons under [Questions](#questions), doesn't move on while such a question is left, and doesn't ask one twice, unless it has to insist on the subject. It insists only if the whole subject isn't known, and there are over 3,000 ways to fill in what's unknown. That count doubles for each phrase, even a stop rule's, so it can be far more than the cases. The order of the questions, the offers, and that full answers leave one cause are only tested.

**Blame.** These are proved if the answers and looks are true, and the address was given or does lead to the caller:

- The call doesn't end on "No trace", and doesn't conclude while one of the caller's own folders is left to search.
- One of the explanations is true of the real message. It blames the filter rule that quarantined it, or the setting that decided its fate in the caller's mailbox, unless it's in the Inbox. If it never got there, it blames a setting on its path that closed off an untried way to the caller, or calls the caller left out.
- A setting is blamed for skipping a rule only if that rule is on, and could match given what's known.
- If a closed group or a skipped rule that matches held the message up, the blame goes to an address where that could have happened, and not to a rule that missed or is off.
- The caller is called left out only if nothing leads to them from the address, or it's a group whose mail would miss them even with every group open and every rule on and unskipped. They always are if a group's mail got past the filter, and only rules that couldn't match led on to them, from mailboxes that it got to without any rule's help.

It isn't proved that the message would have arrived but for the blamed setting. The wording, the caveats, the rest of the order of blame, and that a call does get to a conclusion are only tested. So is the copied summary, except that it's proved to open by saying when it's one of several explanations.

**Loops.** It's proved that whenever the message goes round through a followed address, one of the conclusion's loops names every address that it passes. Each listed address is in a loop in some case, loops are joined just where they share an address, and "certain" and "perhaps" are exact. Settings warns of every loop that any message could go round. A fix warns of every loop that it leaves for the missing message, through the caller or anywhere that the conclusion followed it. No two such warnings share an address, in Settings or in a fix. It's only tested that a fix warns of no other loops for that message, unless it has too many cases.

**Fixes.** It's proved that each suggested fix has a preview, which lists just the samples that would move, with each place that they lose and gain, and just those that would go round a new or larger loop. "Fixes it" and "Not enough" are true of every message that the explanation covers. A fix changes only one address's settings, or only the filter. It's only tested which fixes are suggested, that each does what its title says, the other folders that it names, and that "Might fix it" is said only when it's in doubt.

## The rules

### Groups, forwarding and inbox rules

- A group passes a message to all its members, unless the group is closed and the sender is outside. Any address at the company's domain is inside.
- A mailbox's forwarding comes first, then its junk lists, and then its rules in their listed order.
- A rule is *skipped* if the forwarding keeps no copy, if the message is junk there, or if a stop rule above it matches.
- Each rule acts on what the earlier ones left, so the last to move or redirect a message decides where it is. A forward sends a copy, and a redirect leaves none. A later rule can still file a redirected message, which is then in both places.
- A rule's phrase ignores capitals, and may be part of a word. A rule sees the address that the sender wrote to, however the message was passed on.
- An address handles a message once and drops any later copy, which is what ends a loop.

### Quarantine and junk

- The company filter sees only mail from outside, once, before any group or mailbox. Its first rule that matches decides. A quarantined message is in Quarantine and nowhere else, and never bounces. A marked one travels as usual, and every copy keeps the mark.
- In a mailbox, a message from outside is junk if its sender is blocked, or if it's marked and its sender isn't safe. Junk goes to the Junk folder. If it's forwarded, the next mailbox judges its copy by its own lists.
- A blocked or safe *entry* is an address, or a domain, which is text with a dot and no @ or spaces. It's trimmed, and capitals are ignored. Anything else is refused, even a listed person's name, and so are the company's own domain and addresses.
- A domain doesn't cover its subdomains, and an address's entry beats its domain's. Adding an entry to one list takes it off the other.

### Questions

The page asks about the address, sender, subject or attachments only for one of these reasons, and each question names its setting.

- An inbox or filter rule runs in one open case, and fails on that detail in another. Mail from inside fails a filter rule on its sender.
- For the sender, a closed group or an entry decides the matter in one case, and it goes otherwise in another. So a safe entry counts only where the message could otherwise be junk.
- For the address, only some of the possible ones go by way of a group that refuses the message, or of a mailbox with forwarding, rules or entries. A mailbox with none of those is never a reason, not even the caller's own.

There are two last resorts. The page insists on the subject when there are too many cases. It asks for the address when no case is left, no copy was found on the way to the caller, and another group could be the answer.

### Answers and looks

- "Don't know" is an answer, and keeps every path open. An unknown sender is anyone at all. An unknown address is any that leads to the caller, and the conclusion says that it assumes so, unless a copy was found on the way to them. Finding it in Quarantine doesn't count.
- The address can be any of the company's mailboxes and groups.
- A sender, on a call or in a rule, can be any address with one @, text on both sides and no spaces. It's trimmed, and capitals are ignored. A listed person can also be picked by name, and their address means them.
- "Anyone else outside" is a stranger, whom no rule or entry names by address or domain. A rule can't name it.
- "It had these words" takes what's typed, trimmed, as one unbroken piece of the subject, and the notes say: Includes “sale”. Any phrase that isn't in the words may be in the rest. The button is off while the field is blank, and Enter means "Use this subject".
- Quarantine is listed first among the places to look in. The map and the list of rules narrow with each answer and look. The map draws the filter for mail that could be from outside, and a blocked or safe list where an entry decides the matter.

### Offers

Any answer or look can be taken back, even "Don't know". A question isn't asked again if nothing that's left depends on it, so the page also offers to take answers unasked.

- The address is offered at every step while it's unknown. The sender, subject and attachments are offered under the notes once they've been taken back, until they're given again.
- The question on show isn't offered as well. Offers go when a fix is applied, and come back if that's undone.
- The call never waits for an offer, and using one keeps the other answers and the looks.

### Blame

- A quarantined message is blamed on its filter rule, even if the caller isn't in the group.
- If it got to the caller's mailbox and isn't in the Inbox, the blame goes to the forwarding or rule that decided where it went. Junk is blamed on the blocked entry if one applies, and else on the filter rule that marked it.
- The caller "isn't in" a group if its message never got to them, wasn't refused on its way to them, and met no rule toward them that could match it. A rule that did match counts if the message needed it to get to a mailbox with a rule toward the caller. A refusal doesn't count if the way on from that group was tried anyway.
- If it never got to them for any other reason, the blame goes to a setting that kept it from an address that leads to the caller by a way it hadn't tried. First comes a closed group, or whatever skipped a rule that's on and could match, and then that rule is named too. Next comes a rule that could match but is off. Last comes one that's for other mail, even if something would have skipped it anyway.

### The copied summary

- It has each of the page's caveats and perhapses, and names any mark or entry that acted on the message, responsible or not.
- With several explanations, it opens by saying that it's one of so many, and which details could settle it. It ends with each other explanation's headline, and its responsible setting if it has one.

### Loops

- Loops that share an address are reported as one, whichever of an explanation's cases they come from. So are a fix's warnings, and those in Settings.
- A loop is certain if the message goes round some part of it in every case. An address that's in it in only some cases is then marked "perhaps", on the page and in the summary's one line for it.
- A fix's preview names each sample that it would send round a new or larger loop, even a colleague's, with all of that loop's addresses. That's any loop whose addresses weren't all in one of the sample's loops before. It doesn't count as a move, or change the order of the fixes.

### Fixes

- A fix says "Fixes it" if the message would get to the caller's Inbox in every case, "Not enough" if it would in none, and otherwise "Might fix it". A ticket counts as fixed when its message, sent again, would get there.
- A sample moves if any copy of it would end differently. Quarantine, a bounce and leaving the company all count.
- If the caller isn't in the group, the first fix adds them to it.
- A fix names a sender only if their address was given. One that skips a rule for a longer word takes that word from as much of the subject as was typed.
- A filter rule's fixes are an inbox rule's exceptions, and turning it off. A blocked entry's is to remove it. For a mark or a blocked domain, the sender can also be made safe in the mailbox that took the message for junk.

### What's saved

- Settings are kept in the browser, and a change that would erase another tab's is refused. If another tab changes a rule while you're editing it, your edit is saved as a second rule, at the end. A half-written rule isn't kept.
- Each tab keeps its own calls until it's closed: their answers, looks and offers, the explanation on show, and an applied fix. "Start over" clears one call for good, and resetting the company clears all of that tab's. A call that can't be read starts afresh.
- While the settings differ from those that a call was left under, its answers stay and its folders need another look.
- A call whose fix was applied stays as a record, and has its Undo only if nothing else has changed. It reopens while the settings are just as they were before the fix.
- What was saved before there was a filter still loads, and gains the original company's filter and lists. Such a call keeps its looks, and may ask more. If it had been fixed, it keeps its Undo, and shows no conclusion unless its answers still reach one.

## Known limits

- **Pasted brackets.** Brackets or a full stop that are pasted with a sender count as part of the address.
- **Wildcards.** An entry has no wildcards and isn't a link, so `*.cupdepot.example` is accepted and blocks nobody.
- **A skipped rule's details.** The details of a rule that's skipped or off aren't asked about, or offered unless they were taken back. The conclusion says when the rule might not have matched, and a fix's preview says whether that fix is enough.
- **Colleagues' copies.** The copies that a group gives to colleagues aren't followed, unless those colleagues are on the way to or from the caller. The conclusion names the addresses where it left off, and reports no loop beyond them.
- **A stale "Fix applied".** A call still says so after its fix has been reversed, if any other setting has changed too.
- **Impossible loops.** The warning in Settings ignores conditions and stop rules, so it can name a loop that no message goes round.
- **3,000 cases.** If a subject that isn't known in full leaves more cases than that, the page insists on it. "Don't know" won't do, even where the address or the sender would bring the cases under the limit. A few words that still leave too many stay in the notes until the next answer replaces them. It takes about ten rules on one path that look for different phrases and don't stop, or fewer if the filter marks some mail or the lists are long. Nothing else limits the cases. If a fix uncovers that many, its preview says only that it might work, and warns of every loop in the settings of the addresses that it follows.
- **Removing a member.** Removing a group's member is saved at once, and has no Undo.

## The code

    stet prove      # proves the claims
    stet test       # runs the tests
    stet release    # writes the site to site/dist

A host has to serve index.html for every path, such as /tickets/101. The code is in site/src.

| Where | What |
|-|-|
| mail/ | Messages, the company's settings, the filter and delivery. A message makes one `Visit` to each address that it gets to, and none if it's quarantined. |
| trace/ | The interview: its cases, questions, causes, explanations, fixes and previews. blame.stet says what it takes for a cause to be true, and fair to name. |
| loops/ | What a loop is, finding loops, joining them across cases, and a fix's warnings of them |
| words/ | The sentences that the page says about all of those |
| demo/ | The company, its sample mail and the tickets |
| call/, map/, admin/ | The call screen, its map, and Settings. call/offers.stet decides what's offered. |
| desk.stet, settings.stet | The state: the calls under way, and the saved settings |
| kept_call.stet, kept_cause.stet, old_calls.stet | How a call is kept, and the allowances for one that an older page kept |

The proved functions that the call screen draws from are `survey`, `stage_of`, `Explanation.loops`, `Explanation.endings`, `Explanation.unfollowed`, `summary` and `previews`.

Each test is in its subject's file. The page tests share call/steps.tests for what a technician does, call/page.tests for what the screen shows, and demo/variants.tests for altered companies. The others share mail/office.tests and trace/ada.tests. These check the most:

- app.tests plays the call above, and all ten tickets.
- trace/model.tests plays interviews in random companies, and holds their folders, causes, endings, loops and previews to a slow model that shares no code with them.
- call/screen.tests plays calls under tangled settings, reads back every list that the page draws, and holds each copied summary to the page.
- call/offers.tests takes answers back at random, and desk.tests reloads after every step of random calls.
- old_calls.tests and settings.tests load what older pages saved.

The page uses Stet's look, icons, avatar, dialog, tabs, toasts, tooltips, combobox, sortable, zoomable and data_table. It leaves tree_view, since routes join and loop and so aren't a tree, and extra/undo, since any one answer can be taken back and not just the latest. The lists of senders leave MultiSelect, which makes a chip of whatever is typed, since a refused entry has to stay in its field to be corrected.
