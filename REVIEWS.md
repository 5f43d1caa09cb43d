# Reviews

## 2027-01-09, at 7e56638

Two bugs were found. Each example starts from the original company, and was seen in the built page in Chromium.

**What was tried.** I read the code and its claims. I played 878 honest calls in random companies, with whole subjects, a few words and "Don't know", and applied and undid 1,005 fixes. Their folders, endings, badges and moved samples all agreed with a model written apart from the page, and nothing panicked. That model doesn't judge blame or loops, which I tried by hand. I also tried odd senders and entries, markup in a subject, a reset from a second tab, full storage, 300 blocked senders, and rules up to the limit on cases. No step took over 1.5 s.

### Bug 1. Forwarding is blamed, with no caveat, for skipping a rule that wouldn't have matched

**Input.** Give Owen the rule "Cupping for Sam": if the subject contains "cupping", forward a copy to sam@. Forward everything of Owen's to dana@, and untick "Keep a copy". Take ticket 105, note down each answer, and find the message in Dana › Inbox.

**Right answer.** The subject is "Roast schedule: we start at six", so that rule would never have matched, and Sam missed the message because he isn't in roastery@. The page doesn't ask about a skipped rule's details, so it should at least say that the rule might not have matched. README.md promises that for a hidden rule, and ranks forwarding with a stop rule and junk. With a stop rule in the forwarding's place, the page does say it.

**What it did.** It never asked the subject, and said "Responsible: Owen's forwarding", with no caveat and without naming the rule. Both fixes change the forwarding, and say "Might fix it". Applying the first turns off Owen's forwarding, moves five samples, and leaves the ticket open.

**It also happens when the rule is known not to match.** Forward everything of invoices@ to dana@, with no copy. Take a walk-in from Marcus: invoices@, Mateo Quispe, "Photos from the harvest", found in Dana › Inbox. The page blames "Billing's forwarding", and both fixes say "Not enough". README.md blames forwarding that skipped "a rule which could match", and otherwise the rule, which here is "Invoices to Marcus". The forwarding is likewise blamed when that rule is off and the subject is "Invoice 12".

### Bug 2. A loop that's certain is reported as several loops that "may" have happened

**Input.** Give Tomás a third rule: if it has attachments, forward a copy to support@. Take a walk-in from Lena: lena@, Dana Okafor, "Welcome back", and "Don't know" for the attachments.

**Right answer.** The message certainly went round lena@, cover@ and tomas@, and perhaps support@ too. Each of the three answers about attachments gives "It went round a forwarding loop", and the map draws that circle as certain. README.md says that loops which share an address are reported as one, and listed as tested that a loop is "called certain whenever it is".

**What it did.** It showed two boxes, one with those three addresses and one with all four. Both say "It may have gone round a forwarding loop". The copied summary has two "May have looped" lines, and the fix "Keep a copy in Lena's mailbox" has two warnings. Each such rule doubles them. With the filter emptied, eight rules of Tomás's that each forward a phrase to a colleague who forwards back to him gave 256 boxes, for an unknown subject.

### For the owner to decide

README.md allows or leaves open each of these, but each could mislead a technician.

1. **Should a pasted address lose its brackets?** The sender `<alerts@tidewaterbank.example>`, or that address with a full stop after it, is taken as a stranger. A call from Marcus then leaves out his Bank folder, and ends on "No setting explains that". The blocked entries `*.cupdepot.example` and `https://cupdepot.example/` are accepted too, and block nobody.
2. **Should a hidden rule's details be asked, or offered as the address is?** Give Owen a stop rule for all mail, with "Cupping for Sam" below it. Ticket 105 blames the stop rule, with a caveat, and doesn't offer to add Sam to roastery@. Sam knows the subject, which would settle it, but there's nowhere to give it.
3. **Should a call still say "Fix applied" once its fix is gone?** Apply "Turn off Priya's rule “Shop offers”", then turn the rule back on, or reset the company in another tab. The call reopens. Change any other setting, and it closes again and says "Fix applied", though the rule is on. A walk-in has no warning.
4. **Should Settings warn of a loop that no message can go round?** Remove the condition from Tomás's stop rule, so that it always hides "Away until March". The warning about lena@, cover@ and tomas@ stays.
5. **Is the limit on cases still wanted as it is?** You settled it before the filter, which brings it closer. Seven more phrase rules for Elif are enough. Ticket 106 then opens by insisting on a subject that she doesn't know, so the technician has to make one up.
