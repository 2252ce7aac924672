# Reviews

## 2027-01-09, of commit 4b2a966
I read the server and the page, and ran the built server with a fake mail relay and Chromium. I found two bugs.

In each case below, blocks A to D are surveyed and have no links, and every household is confirmed. Gogo and Themba have no account.

### Bugs
**1. A plan that's printed for a household gives away the door and phone of a host who hasn't said yes.**
- *Input.* Gogo is 4 people in A. Sipho, in C, has 4 spare beds. A warden asks Sipho for 2 in her name, and he doesn't answer. Themba, in B, promises her the other 2, which puts her on the list of visits. That list says "Take each a new copy" of the plan, so the warden opens Gogo's page and prints it.
- *Right answer.* The sheet has Themba's door and phone, and neither of Sipho's. Rule 10 in NOTES.md gives those only to a guest that the host has accepted, and Sipho's form promised him the same.
- *What happened.* Under "Where to go after a fire", the sheet lists Sipho first, as "Waiting for an answer", with his door and his phone number. Ann, who has an account and has asked him too, gets neither on the sheet that she prints. A request that a matching round makes puts the host's door and phone in the plan in the same way.

**2. Confirming again doesn't free the extra beds if the host made the guests two promises.**
- *Input.* Zanele, in B, has 6 spare beds, and promises 3 to Ann, who is 3 people in A. Ann becomes 5, and Zanele promises her 2 more. Ann becomes 3 again. Zanele presses her only button to confirm, "Confirm 2 beds".
- *Right answer.* Zanele holds 3 beds for Ann, and has 3 free. NOTES.md says of confirming again: "If the guests are now fewer than that host's beds for them, the rest are freed." With a single promise of 5, that's what happens.
- *What happened.* She still holds 5 beds for 3 people, and nothing is flagged. Bo, 3 people in C, is told that she has room for only 1. Ann's plan does count 2 too many, so Ann can give them back.

### For the owner to decide
I saw each of these. NOTES.md allows them or doesn't say, but each could hurt someone.
1. **Should a promise be put back after the host has said no?** Zanele has promised Ann 3 beds, and has been asked for 1 more. A warden ends the promise, and Zanele then declines the request and changes her door and phone. Ann can't ask her for 30 days, but a warden can put the promise back, with no warning of the no, and Ann gets the new door and phone. It can also be put back after the host has withdrawn a second promise to the same guests.
2. **How does a warden undo a mistake between two households without accounts?** No screen has "End arrangement" for a safe promise from Themba to Gogo. The warden has only "Cancel" and "Withdraw", which count as the household's own word, so there's no "Put back". After a mistaken "Withdraw", Gogo can't ask Themba again for 30 days either.
3. **Should a mover stay on its old cluster's roll call until it's confirmed?** Ann changes her block from A to C. She still counts as living in A, but A's roll call no longer has her. If she hasn't really moved yet, nobody looks for her in a fire there.
4. **Should a mover with no safe bed be counted as in need?** If a link makes Ann's only promise unsafe while she waits to be confirmed again, the overview flags it. But she isn't under "Still need a place to go", and can't ask anyone else.
5. **Should a second unconfirmed move clear a warning?** Ann, last confirmed in A, says that she's moved to her host's block, and her beds become unsafe. She then says C, and they count as safe again, though no warden has seen either move.
6. **May a warden end or put back their own household's promise?** A host who is a warden can end their own promise, and another warden can then put it back. A guest who is a warden can put back their own beds.
7. **Should a household be told that a warden has removed it?** One with no open arrangement gets no mail, and is then on no roll call.

The two open questions in NOTES.md also still stand.

### What I tried, and found nothing wrong with
- A visitor, a stranger and both households trying to put a promise back, and to read a roll call. A stranger and the host reading the guest's plan. A warden inviting or withdrawing a coordinator, and joining with an invited address.
- Eight put-backs at once by two wardens, with a kill before and after: one succeeded, and each household got one mail. A put-back after the beds had gone to others, after the host was disabled, and from a page whose number of lapses had changed.
- Removing a mover's blocks after two moves, before and after it was confirmed.
- A relay that refused 38 of 40 addresses, for good and then for now. The other two had their warnings within 3 s.
- A journal cut in half. The server refused to start, and said why.
- Names with commas, colons and HTML in the tables and their filters, and bad addresses of screens.
- 576 blocks with 5,000 or 10,000 households, in four mixes of sizes and clusters. The slowest call was a proposal, at 3.3 s, and the slowest screen a roll call for 500 blocks, at 4.7 s.

I didn't run the clock forward, so I only read the code and tests for the limits of 7, 30 and 180 days. I had no data in which an earlier release had removed a mover's block.
