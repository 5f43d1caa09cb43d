# Where Did That Email Go

An employee insists that a message never arrived. This page is the help desk interview that finds it. It follows the message through a made-up company's filter, groups, forwards, junk lists and inbox rules, says where it landed and which setting sent it there, and previews a fix on sample mail.

It's written in Stet, whose pages are experimental and have been tried mostly in Chromium. It runs in the browser, with no server.

    stet run --watch    # serves it at http://127.0.0.1:8080 (needs Node 22.15 or later)
    stet prove          # proves the claims
    stet test           # runs the tests
    stet release        # writes the site to site/dist

A host has to serve index.html for every path, such as /tickets/101.

## How to use it

1. **Take a ticket.** There are ten, each with a real message behind it. Or take a walk-in from anyone, and make up the message yourself.
2. **Answer the questions.** Each says which setting it's for, and "Don't know" is an answer. The map and the list of rules narrow as you go. If you know the address, you can give it at any step. If the caller remembers only part of the subject, type that and press "It had these words".
3. **Look in the folders** that are left, and in Quarantine, and say whether it's there. Any answer or look can be taken back, and given again.
4. **Try a fix.** Each says whether it would work, and lists the sample messages that it would also move, or send round a loop.

In **Settings** you can write, reorder and turn off inbox rules and the company filter's rules, forward a mailbox, block senders or make them safe, and change a group. Removing a group's member is saved at once, and has no Undo. Changes are kept in the browser, and one that would erase another tab's is refused. If another tab changes a rule while you're editing it, your edit is saved as a second rule, at the end.

Each tab keeps its own calls, through a reload and until it's closed: their answers, their looks, their offers, the explanation on show, and an applied fix with its Undo. A half-written rule isn't kept. While the settings differ from those that a call was left under, its answers stay and its folders need another look. A call whose fix was applied stays as a record, and has its Undo only if nothing else has changed. It reopens while the settings are just as they were before the fix, and otherwise says "Fix applied", even if the fix has since been reversed. "Start over" clears one call for good, and resetting the company clears all of that tab's. A kept call that can't be read starts afresh.

## How mail works here

The brief leaves these open. Some are this page's own choices, and the owner has settled the rest.

- Each rule acts on what the earlier ones left, so the last one to move or redirect a message decides where it is. A forward sends a copy, and a redirect leaves none. A redirect isn't final, so a later rule can still file the message, which is then in both places.
- A mailbox's forwarding comes before its rules, which don't run if it keeps no copy.
- A rule's phrase ignores case, and may be part of a word: "sale" is in "Wholesale".
- The address is the one that the sender wrote to, however the message was passed on.
- An address handles a message once and drops any later copy, which is what ends a loop.
- Within an explanation, loops that share an address are reported as one, whichever cases they come from, and so are a fix's warnings. A loop is certain if the message goes round some part of it in every case. In a certain loop, an address that's in it in only some cases is marked "perhaps", on the page and in the summary's one line for it.
- A sender can be any address, on a call or in a rule's "it's from". It's trimmed, its case is ignored, and it needs one @, text on both sides and no spaces. Brackets or a full stop that are pasted with it count as part of it. A listed person can also be picked by name, and their address means them. Any address at the company's domain is inside.
- An unknown sender is anyone at all. "Anyone else outside" is a stranger at a domain that no rule names, so no rule's test of the sender matches it, and a rule can't name it. A fix is made only from a sender whose address was given.
- An unknown address is any that leads to the caller. The conclusion says that it assumes so, unless a copy was found on the way to the caller. If no such copy turns up and nothing fits, the page asks about the other groups.
- A mailbox with no forwarding, rules or list entries is never a reason to ask the address, not even the caller's own.
- While the address is unasked or not known, every step offers to take it, until a fix is applied. The call never waits for that. Wherever it's asked or offered, it can be any of the company's mailboxes and groups. It's an answer like any other, and earlier answers and looks stay.
- "Change" takes an answer back, even "Don't know". If nothing that's left depends on it, as when a look has settled it, it isn't asked again. So the sender, subject or attachments that were taken back are offered under the notes, whenever they aren't the question on show. The offer stays until it's used or a fix is applied, and comes back if that's undone. The call doesn't wait for it, and using it keeps the other answers and the looks.
- Copies that a group gives to colleagues aren't followed, unless those colleagues are on the way to or from the caller. The conclusion names the addresses where it left off, and reports no loop beyond them.
- If a subject that's unknown, or known only by a few words, leaves more than 3,000 cases, the page insists on the subject, and "Don't know" won't do, even where knowing the address or the sender would bring the cases under the limit. That takes about ten rules on one path that look for different phrases and don't stop, or fewer if the filter marks some of the mail or the lists are long. Nothing else limits the cases.
- If a message was sent to a group, never got to the caller, wasn't refused on its way to them, and met no rule toward them that could match it, the caller "isn't in" that group, and the first fix adds them to it. A rule that did match counts if the message needed it to get to a mailbox with a rule toward the caller. A refusal doesn't count if the way on from that group was tried anyway.
- Otherwise, if it never got to the caller's mailbox, the blame goes to a setting that kept it from an address that leads there by a way it hadn't tried. Of several, it goes first to a closed group, or to a stop rule, forwarding or junk that skipped a rule which is on and could match. The conclusion then names that rule too. Next comes a rule that could match but is off, and last one that's for other mail, even if something would have skipped it anyway. The details of a rule that's skipped or off aren't asked about or offered, unless they were taken back, so the conclusion says when it might not have matched. A fix's preview says whether that fix is enough.
- With several explanations, a copied summary opens by saying that it's one of so many, and which details could settle it. It ends with each other explanation's headline, and its responsible setting if it has one.
- A fix's preview names each sample that it would send round a new or larger loop, with all of that loop's addresses. That's any loop whose addresses weren't all in one of the sample's loops before. It doesn't count as a move, or change the order of the fixes.
- If a fix uncovers more than 3,000 cases of an unknown subject, its preview says only that it might work, and warns of every loop in the settings of the addresses that it follows.
- Settings' own warning ignores conditions and stops, so it can name a loop that no message goes round.
- A ticket counts as fixed when its message, sent again, would get to the caller's Inbox.

### A few words of the subject

- "It had these words" takes what's typed, trimmed, as one unbroken piece of the subject. It's off while the field is blank, and Enter means "Use this subject".
- A rule's phrase that's in the words is in the subject. Any other phrase may be in the rest of it, so both paths stay open: "sale" from an outsider could still be in Quarantine.
- The words are an answer like any other, and are never shown as the whole subject. The notes say: Includes “sale”.
- A fix that skips a rule for a longer word can take that word from them, as far as it was typed.
- If the words still leave too many cases, they stay in the notes, and the page says so and asks for the subject again. The next answer replaces them.

### Junk and Quarantine

- The company filter sees only mail from outside, once, before any group or mailbox. Its first rule that matches decides, and hides the later ones. A quarantined message stays in Quarantine, is nowhere else, and never bounces. A marked one travels as usual, and every copy keeps the mark.
- Each mailbox has blocked and safe senders. An entry is an address, or a domain: text with a dot, and no @ or spaces. It's trimmed and its case is ignored. Anything else is refused, even a listed person's name, and so are the company's own domain and addresses. Adding an entry to one list takes it off the other.
- An entry has no wildcards and isn't a link, so `*.cupdepot.example` is accepted and blocks nobody. A domain doesn't cover its subdomains, and an address's entry beats its domain's. No entry touches mail from inside.
- In a mailbox, a message is junk if its sender is blocked, or if it's marked and its sender isn't safe. Junk goes to the Junk folder, and runs no rules. Forwarding still comes first, and the next mailbox judges its copy by its own lists.
- Quarantine is a place to look in, and is listed first. Finding a message there doesn't settle the address.
- A filter rule justifies a question as an inbox rule does, and makes the sender matter too, since it skips mail from inside. A blocked entry justifies asking the sender. A safe entry does so only where the message could otherwise be junk. "Anyone else outside" is named by no filter rule and no entry.
- A quarantined message is always blamed on its filter rule, even if the caller isn't in the group. Junk in the caller's mailbox is blamed on the blocked entry if one applies, and else on the filter rule. Where junk in another mailbox skipped a rule toward the caller, the entry or filter rule is blamed just when a stop rule would be for hiding it.
- A filter rule's fixes are an inbox rule's exceptions, and turning it off. A blocked entry's is to remove it. For a mark or a blocked domain, a sender whose address was given can also be made safe in the mailbox that took it for junk.
- The map draws the filter for mail that could be from outside, and a mailbox's blocked or safe list where an entry decides the matter. The summary names any mark or entry that acted on the message, responsible or not.
- Settings and calls that were saved before there was a filter still load, and gain the original company's filter and lists. Such a call keeps its looks, and may ask more. If it had been fixed, it keeps its Undo, and shows no conclusion unless its answers still reach one.

## The rules, and what's proved

The proofs are for any company and any message. A *case* is one way that the message could have gone, given what isn't known. An address is *followed* if the call traces the message there. The caller's always is, and so is any that leads to it.

These gaps are shared by all the rules:

- Nothing that's drawn is proved. The proofs stop at the functions that the call screen draws from: `survey`, `stage_of`, `Finding.loops`, `Finding.endings`, `Finding.unfollowed`, `summary` and `previews`. They don't show that the code never panics.
- Saving, applying and undoing a change are only tested. So is keeping a call, which every answer and look goes through, even with no reload.
- Whether a message meets a rule's conditions is only tested, for inbox and filter rules alike. So is reading what's typed, and finding an address's domain.

### Rules run in their listed order, and a stop rule hides all later ones

Proved:

- A rule runs just when it matches and nothing skips it. It's skipped by a stop rule above it that matches, by forwarding that keeps no copy, and for junk.
- The last rule to move or redirect the message decides its folder.
- A mailbox sends it on only where its forwarding and the rules that ran say to, and to all of those.
- A group passes it to all its members, unless the group is closed and the sender is outside.

### The filter and the lists decide what's quarantined, and what's junk

Proved:

- A message is quarantined just when it's from outside, and the first filter rule that matches says so. It's then in Quarantine and nowhere else.
- A mailbox that keeps a copy takes mail from outside for junk just when its sender is blocked, or it's marked and its sender isn't safe. An address's entry beats its domain's.
- Junk is in the Junk folder, and goes on only by forwarding.
- The filter and the lists never touch mail from inside, and an entry that would cover an insider is refused.

Only tested: which safe entry is said to have spared a message.

### An unknown detail keeps both paths open

Proved:

- The open cases cover exactly the messages that fit the answers and looks. An unknown address counts as any that leads to the caller.
- The places left to search are the unsearched ones where those cases put the message, in Quarantine or a followed mailbox.
- Whoever sent it, true answers and looks never rule out the caller's folder that it's in. Nor do they rule out Quarantine when it's there, if the address was given or leads to the caller.
- The page insists on the subject only if the whole of it isn't known, and there are over 3,000 ways to fill in what's unknown. That count doubles for each phrase, even a stop rule's, so it can be far more than the cases.

Only tested: which other mailboxes are followed, whether a look agrees with a case, and that some real subject fits each case.

### A few words are only a part of the subject

Proved:

- Words fit just the subjects that contain them, ignoring case. So the rule above holds for them too.
- Giving them leaves the other answers and the looks alone.
- The sentences for the notes and for a folder's reminder say that the subject includes them.

Only tested: that ignoring case treats a piece of a subject as it does the whole, and the longer word that a fix takes from them.

### It asks only when a setting on the path depends on the answer

Proved:

- It asks about a detail only for one of these reasons:
  - An inbox or filter rule runs in one open case, and fails on that detail in another. Mail from inside fails a filter rule on its sender.
  - For the sender, a blocked entry, a safe entry or a closed group decides the matter in one case, and it goes otherwise in another.
  - For the address, only some of the possible ones go by way of a mailbox that has forwarding, rules or list entries, or of a group that refuses the message.
- It doesn't move on while such a question is left, and doesn't ask one twice.
- There are two last resorts. It asks for the subject when there are too many cases, even if that was answered. It asks for the address when no case is left, and another group could be the answer.

Only tested: the order of the questions, that full answers leave one cause, and that an answer which is taken back is asked or offered again.

### The conclusion names the responsible rule

Proved, if the answers and looks are true, and the address was given or does lead to the caller:

- The call doesn't end on "No trace", and doesn't conclude while one of the caller's own folders is left to search.
- One of a conclusion's explanations fits the real message, in the way that the next lines say.
- If it was quarantined, the filter rule that caught it is blamed.
- If it got to the caller's mailbox, it's in the Inbox, or the blame goes to the blocked entry, mark, rule or forwarding that decided where it went.
- If it didn't, the blamed setting was on its path, and closed off a way toward the caller that it hadn't tried. Or else the caller is called left out.
- A stop rule, forwarding or junk is blamed for skipping a rule only if that rule is on, and could match given what's known.
- If a closed group or a skipped rule that matches held it up, the blame goes to an address where that could have happened. It doesn't go to a rule that missed or is off.
- The caller is called left out only if nothing leads to them from the address, or it's a group whose mail would miss them even with every group open and every rule on and unhidden.
- They're always called so if a group's mail got past the filter, and only rules that couldn't match led on to them, from mailboxes that it got to without any rule's help.

It isn't proved that the message would have arrived but for the blamed setting.

Only tested: the wording and the caveats, that a call does get to a conclusion, that forwarding is blamed just when a stop rule in its place would be, and the rest of the order in which settings are blamed.

### The copied summary is never surer than the page

Proved: with several explanations, it opens by saying that it's one of so many.

Only tested: that it names the others and what could settle it, and has each of the page's caveats and perhapses.

### Forwarding loops are reported with every address involved

Proved:

- Whenever the message goes round through a followed address, one of the conclusion's loops names every address that it passes.
- No two loops of an explanation share an address, and nor do two of a fix's warnings about the message, or two in Settings.
- Each address that an explanation lists is in a loop in one of its cases. Loops are joined only through addresses that they share.
- A loop is called certain just when every case goes round some part of it. An address in it is then a perhaps just when some case leaves it out.
- For the missing message, a fix warns of every loop that it leaves through the caller, or anywhere that the conclusion followed the message.
- Settings warns of every loop that any message could go round.

Only tested: that a fix's warnings about the message name no others, unless it has too many cases.

### A fix lists each sample message that it would also move

Proved:

- Each suggested fix has a preview. It lists just the samples that would end up somewhere else, with each place that they lose and gain. Quarantine, a bounce and a copy that leaves the company all count.
- It names just the samples that would go round a new or larger loop, with every address that they'd pass on it. That includes a colleague's loop.
- "Fixes it" means that every message which the explanation covers would get to the caller's Inbox, and "Not enough" means that none would.
- A fix changes only one address's settings, or only the filter.

Only tested: which fixes are suggested, that none names a sender whom nobody gave, that each makes the change that its title says, the other folders that it names, and that "Might fix it" is said only when it's in doubt.

### The tests

Page tests play all ten tickets, and load settings and calls as they were saved before there was a filter, or a button for a few words. desk.tests reloads after every step of random calls, and compares the screens. call/screen.tests plays calls under tangled settings, reads back every folder, explanation, loop, fix and moved or looping sample, holds each copied summary to the page, and checks that every real copy is accounted for, and that any address can be given at every step. call/offers.tests takes answers back at random. trace/model.tests plays interviews in random companies, some with only a piece of the subject, and holds the folders, causes, endings, loops and previews to a slow model that shares no code with them.

## The code

It's in site/src.

| | |
|-|-|
| mail/ | Messages, rules, the filter, junk, delivery and loops |
| trace/ | The interview: the cases that are open, questions, causes, joined loops, fixes and previews. blame.stet says what it takes for a cause to be true, and fair to name |
| demo/ | The company, its sample mail and the tickets |
| words/ | The sentences that the page says about all of those |
| call/, map/, admin/ | The call screen, its map, and the settings screen |
| desk.stet, kept_call.stet, settings.stet | The state: calls under way, how they're kept, and the saved settings |

The page uses Stet's look, icons, avatar, dialog, tabs, toasts, tooltips, combobox, sortable, zoomable and data_table. It leaves tree_view, since routes join and loop and so aren't a tree, and extra/undo, since any one answer can be taken back and not just the latest. The lists of senders leave MultiSelect, which makes a chip of whatever is typed, since a refused entry has to stay in its field to be corrected.
