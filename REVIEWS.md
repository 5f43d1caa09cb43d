# Reviews

Bugs 1 to 4 have since been fixed, and a sender, subject or attachments that are taken back can now be given again (question 6). The owner settled the other questions as the page stood. README.md says what holds today.

## 2027-01-09, at 7e56638

Two bugs were found. Each example starts from the original company, and was seen in the built page in Chromium.

**What was tried.** I read the code and its claims. I played 878 honest calls in random companies, with whole subjects, a few words and "Don't know", and applied and undid 1,005 fixes. Their folders, endings, badges and moved samples all agreed with a model written apart from the page, and nothing panicked. That model doesn't judge blame or loops, which I tried by hand. I also tried odd senders and entries, markup in a subject, a reset from a second tab, full storage, 300 blocked senders, and rules up to the limit on cases. No step took over 1.5 s.

### Bug 1. Forwarding is blamed, with no caveat, for skipping a rule that wouldn't have matched

**Input.** Give Owen the rule "Cupping for Sam": if the subject contains "cupping", forward a copy to sam@. Forward everything of Owen's to dana@, and untick "Keep a copy". Take ticket 105, note down each answer, and find the message in Dana › Inbox.

**Right answer.** The subject is "Roast schedule: we start at six", so that rule would never have matched, and Sam missed the message because he isn't in roastery@. The page doesn't ask about a skipped rule's details, so it should at least say that the rule might not have matched. README.md promises that for a hidden rule, and ranks forwarding with a stop rule and junk. With a stop rule in the forwarding's place, the page does say it.

**What it did.** It never asked the subject, and said "Responsible: Owen's forwarding", with no caveat and without naming the rule. Both fixes change the forwarding, and say "Might fix it". Applying the first turns off Owen's forwarding, moves five samples, and leaves the ticket open.

**It also happens when the rule is known not to match.** Forward everything of invoices@ to dana@, with no copy. Take a walk-in from Marcus: invoices@, Mateo Quispe, "Photos from the harvest", found in Dana › Inbox. The page blames "Billing's forwarding", and both fixes say "Not enough". README.md blames forwarding that skipped "a rule which could match", and otherwise the rule, which here is "Invoices to Marcus". The forwarding is likewise blamed when that rule is off and the subject is "Invoice 12".

### Bug 2. A loop that's certain is reported as several loops that "may" have happened

**Input.** Give Tomás a third rule: if it has attachments, forward a copy to support@. Take a walk-in from Lena: lena@, Dana Okafor, "Welcome back", and "Don't know" for the attachments.

**Right answer.** The message certainly went round lena@, cover@ and tomas@, and perhaps support@ too. Each of the three answers about attachments gives "It went round a forwarding loop", and the map draws that circle as certain. README.md says that loops which share an address are reported as one, and listed as tested that a loop is "called certain whenever it is".

**What it did.** It showed two boxes, one with those three addresses and one with all four. Both say "It may have gone round a forwarding loop". The copied summary has two "May have looped" lines, and the fix "Keep a copy in Lena's mailbox" has two warnings. Each such rule doubles them. With the filter emptied, eight rules of Tomás's that each forward a phrase to a colleague who forwards back to him gave 256 boxes, for an unknown subject.

### For the owner to decide

README.md allows or leaves open each of these, but each could mislead a technician.

1. **Should a pasted address lose its brackets?** The sender `<alerts@tidewaterbank.example>`, or that address with a full stop after it, is taken as a stranger. A call from Marcus then leaves out his Bank folder, and ends on "No setting explains that". The blocked entries `*.cupdepot.example` and `https://cupdepot.example/` are accepted too, and block nobody.
2. **Should a hidden rule's details be asked, or offered as the address is?** Give Owen a stop rule for all mail, with "Cupping for Sam" below it. Ticket 105 blames the stop rule, with a caveat, and doesn't offer to add Sam to roastery@. Sam knows the subject, which would settle it, but there's nowhere to give it.
3. **Should a call still say "Fix applied" once its fix is gone?** Apply "Turn off Priya's rule “Shop offers”", then turn the rule back on, or reset the company in another tab. The call reopens. Change any other setting, and it closes again and says "Fix applied", though the rule is on. A walk-in has no warning.
4. **Should Settings warn of a loop that no message can go round?** Remove the condition from Tomás's stop rule, so that it always hides "Away until March". The warning about lena@, cover@ and tomas@ stays.
5. **Is the limit on cases still wanted as it is?** You settled it before the filter, which brings it closer. Seven more phrase rules for Elif are enough. Ticket 106 then opens by insisting on a subject that she doesn't know, so the technician has to make one up.

## 2027-01-09, second review, at 3bca6ed

Two more bugs were found, numbered on from those above, which are still open. Each example starts from the original company, and was seen in the built page in Chromium.

**What was tried.** I looked where the last review didn't. I played 1,744 honest calls in 218 random companies against a model written from README.md, which judges blame, the rules' badges, the map's odds and, where every question was answered, the loops. It disagreed only on bug 1 and bug 4. About 10,000 random clicks across calls and Settings, with fixes, undos and edits in mid-call, gave no panic. By hand I tried the rule editor, dragging, group members, double clicks, Back with a dialog open, Back to a cached page, blocked storage, and long text on a phone.

### Bug 3. The copied summary gives one of several explanations as fact

**Input.** Take a walk-in from Lena: Greta Lind, "Refund for a torn bag", and "Don't know" for the address. Find it in Tomás › Refunds. The page says "There are 2 possible explanations". Press "Copy a summary".

**Right answer.** The summary should say that this is only one of two explanations. SPEC.md says that an unknown detail keeps both paths open, and the summary is read away from the page. If Greta wrote to tomas@, the message never got to Lena's mailbox, and the page itself blames "I handle refunds".

**What it did.** It copied "Lena's mail all goes to cover@. […] Responsible: Lena's forwarding", with no word of the other explanation or of the unknown address. Those lines are the same as when support@ is given and the cause is certain. Copying Explanation 2 gives "Responsible: Tomás's rule 1", just as flatly. The summary does hedge its loops, marks and endings, so a reader would take this for settled.

### Bug 4. The address is asked because of settings that don't exist

**Input.** Fix ticket 103 with its first fix, "Turn off Lena's forwarding". Lena now has no forwarding, rules or lists. Take a walk-in from Tomás: Greta Lind, "Refund for a torn bag".

**Right answer.** It should go straight to Tomás › Refunds. SPEC.md asks for a detail "only when a rule on the message's path depends on" it, and README.md says that each question names its setting. All four addresses that lead to Tomás give the same folder of his, the same blame and the same fixes. If the question is wanted, to find Lena's own copy, its reason at least has to be true.

**What it did.** It asked the address, and said "Only some mail for Tomás goes through Lena's mailbox, which has settings of its own". She has none, and nothing goes through her mailbox to his. If "Away until March" is turned off too, every call from Tomás opens with that question. The claim on questions allows this, since any followed mailbox counts as a reason.

### More on bug 2

It can also freeze the page. Empty the filter, and replace Tomás's rules with eleven that each forward a different phrase to a mailbox or group that passes everything back to him. A walk-in from him, to tomas@, with an unknown subject, is under the limit on cases. Finding it in his Inbox took 22 s and drew 2,047 loops, and a reload took as long again. Nine rules took 1.5 s.

### For the owner to decide

6. **Should "Change" always let a new answer be given?** On ticket 108, find the message in Quarantine, and press "Change" beside the sender, as one would to mend a typo. The sender is erased and isn't asked again, since the look has settled the filter. The only fix left turns off "Fake password resets" for everyone. "Look again" brings the question back, but nothing says so. README.md gives this behavior for a whole subject, and doesn't mention the sender.
7. **Should removing a group's member have an Undo?** In the members of everyone@, type "ow" and press Backspace three times. The third removes Sam, and that's saved at once, with no Undo. A deleted rule has one.
