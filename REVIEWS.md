# Reviews
Each is as it was written. Since then, bugs 1 to 3 have been fixed, and questions 1, 8 and 10 have been settled, as have the two that were open in NOTES.md.

## 2027-01-09, of commit 4b2a966
I read the server and the page, and ran the built server with a fake mail relay and Chromium. I found two bugs.

In each case below, blocks A to D are surveyed and have no links, and every household is confirmed. Gogo and Themba have no account.

### Bugs
**1. A plan that's printed for a household gives away the door and phone of a host who hasn't said yes.**
- *Input.* Gogo is 4 people in A. Sipho, in C, has 4 spare beds. A warden asks Sipho for 2 in her name, and he doesn't answer. Themba, in B, promises her the other 2, which puts her on the list of visits. That list says "Take each a new copy" of the plan, so the warden opens Gogo's page and prints it.
- *Right answer.* The sheet has Themba's door and phone, and neither of Sipho's. Rule 10 in NOTES.md gives those only to a guest that the host has accepted, and Sipho's form promised him the same.
- *What happened.* Under "Where to go after a fire", the sheet lists Sipho first, as "Waiting for an answer", with his door and his phone number. Ann, who has an account and has asked him too, gets neither on the sheet that she prints. A request that a matching round makes puts the host's door and phone in the plan in the same way.

**2. Confirming again doesn't free the extra beds if the host made the guests two promises.**
- *Input.* Zanele, in B, has 6 spare beds, and promises 3 to Ann, who is 3 people in A. Ann becomes 5, and Zanele promises her 2 more. Ann becomes 3 again. Zanele presses her only button to confirm, "Confirm 2 beds".
- *Right answer.* Zanele holds 3 beds for Ann, and has 3 free. NOTES.md says of confirming again: "If the guests are now fewer than that host's beds for them, the rest are freed." With a single promise of 5, that's what happens.
- *What happened.* She still holds 5 beds for 3 people, and nothing is flagged. Bo, 3 people in C, is told that she has room for only 1. Ann's plan does count 2 too many, so Ann can give them back.

### For the owner to decide
I saw each of these. NOTES.md allows them or doesn't say, but each could hurt someone.
1. **Should a promise be put back after the host has said no?** Zanele has promised Ann 3 beds, and has been asked for 1 more. A warden ends the promise, and Zanele then declines the request and changes her door and phone. Ann can't ask her for 30 days, but a warden can put the promise back, with no warning of the no, and Ann gets the new door and phone. It can also be put back after the host has withdrawn a second promise to the same guests.
2. **How does a warden undo a mistake between two households without accounts?** No screen has "End arrangement" for a safe promise from Themba to Gogo. The warden has only "Cancel" and "Withdraw", which count as the household's own word, so there's no "Put back". After a mistaken "Withdraw", Gogo can't ask Themba again for 30 days either.
3. **Should a mover stay on its old cluster's roll call until it's confirmed?** Ann changes her block from A to C. She still counts as living in A, but A's roll call no longer has her. If she hasn't really moved yet, nobody looks for her in a fire there.
4. **Should a mover with no safe bed be counted as in need?** If a link makes Ann's only promise unsafe while she waits to be confirmed again, the overview flags it. But she isn't under "Still need a place to go", and can't ask anyone else.
5. **Should a second unconfirmed move clear a warning?** Ann, last confirmed in A, says that she's moved to her host's block, and her beds become unsafe. She then says C, and they count as safe again, though no warden has seen either move.
6. **May a warden end or put back their own household's promise?** A host who is a warden can end their own promise, and another warden can then put it back. A guest who is a warden can put back their own beds.
7. **Should a household be told that a warden has removed it?** One with no open arrangement gets no mail, and is then on no roll call.

The two open questions in NOTES.md also still stand.

### What I tried, and found nothing wrong with
- A visitor, a stranger and both households trying to put a promise back, and to read a roll call. A stranger and the host reading the guest's plan. A warden inviting or withdrawing a coordinator, and joining with an invited address.
- Eight put-backs at once by two wardens, with a kill before and after: one succeeded, and each household got one mail. A put-back after the beds had gone to others, after the host was disabled, and from a page whose number of lapses had changed.
- Removing a mover's blocks after two moves, before and after it was confirmed.
- A relay that refused 38 of 40 addresses, for good and then for now. The other two had their warnings within 3 s.
- A journal cut in half. The server refused to start, and said why.
- Names with commas, colons and HTML in the tables and their filters, and bad addresses of screens.
- 576 blocks with 5,000 or 10,000 households, in four mixes of sizes and clusters. The slowest call was a proposal, at 3.3 s, and the slowest screen a roll call for 500 blocks, at 4.7 s.

I didn't run the clock forward, so I only read the code and tests for the limits of 7, 30 and 180 days. I had no data in which an earlier release had removed a mover's block.

## 2027-01-09, a second review, of commit 55d46cb
I looked where the review above didn't: screens that stay open, the clock, the last release's data, accounts, phone links and slow mail. I used the built server with Chromium, and scenes where days had to pass. I found one bug that matters and two small ones. The numbers go on from that review's, and its blocks and households are set up the same way.

### Bugs
**3. A household is marked as told of news that no warden has seen, and keeps a plan with the wrong door.**
- *Input.* Gogo and Themba are each 2 people in A. Zanele, in B, has promised Gogo 2 beds, and Sipho, in C, has promised Themba 2, so both are to be visited. A warden opens the list of visits, and leaves it open while taking them their plans. Meanwhile Zanele changes her door and phone. Over ten minutes after that, the warden marks Themba as told, and then Gogo.
- *Right answer.* Marking Gogo is refused, and she stays on the list. NOTES.md says: "Marking is refused if there's been more news since the warden was shown it." Nothing was shown, since the screen reads the same before and after Zanele's change. It is refused if Gogo is marked first, or only a minute after the change.
- *What happened.* Both were marked, and the page said "Nobody is waiting for a visit." Nothing is flagged, so no warden has a reason to replace Gogo's sheet. The overview's list does the same, and so does the news that Zanele has withdrawn her promise. See also question 8.

**4. A phone link dials the wrong number if it's written with 0027 and then a 0.**
- *Input.* A household's phone is `0027 073 555 0142`, or `0027 (073) 555 0142`. The form takes both.
- *Right answer.* The link dials 0027735550142. That 0 is only for calls inside the country, and it is dropped from `+27 073 555 0142`.
- *What happened.* The link is `tel:00270735550142`.

**5. A roll call that's been left open has the wrong date.**
- *Input.* A warden opens A's roll call on 1 March, and leaves the tab open. On 2 March a household is registered in A.
- *Right answer.* A roll call with that household is dated 2 March, as it is in a new tab. The date is how a warden tells which of two printouts is the newer.
- *What happened.* The household is added, and the heading still says "Mar 1, 2027".

### For the owner to decide
I saw each of these.

8. **Should the list of visits show that more news has come?** A warden goes from the list to Gogo's page to print it. Zanele then changes her door, or withdraws. When the warden goes Back, or opens the list again after the visit, Gogo's row reads just as it did, and marking her works at once. An earlier ticket allows marking "from the list as it now stands", but the harm is that of bug 3, and this is the ordinary way to make a visit.
9. **What should happen to a mover whose last confirmed block an earlier release removed?** NOTES.md and README.md name this gap, and TICKET.md says that you removed such a block. Under the last release, Ann had 4 beds with Zanele in B, which a link to A made unsafe, and 4 with Sipho. Zanele said that she'd moved to D, and B was removed. After the upgrade Ann is shown 4 too many, and can give all of Sipho's back. She's then "Covered" on Zanele's unconfirmed move alone, against rule 17. Confirming or removing those movers would end it. The overview lists them under "Do they live here?".
10. **Should a disabled coordinator's invitations still work?** A coordinator invites a second address of their own as a coordinator, and is then disabled. The link still works, and the new account disabled the coordinator who had disabled them.
11. **Should a roll call say that a host isn't confirmed?** Sipho, who has promised Themba 2 beds, changes his name to Lindiwe, his block to D and his door. Before any warden has checked, A's roll call says "2 beds with Lindiwe in D", with the new door and no mark. A guest who isn't confirmed does get one.
12. **Should a warden be warned of registering a household twice?** Themba, with 4 spare beds, can be registered at his door twice with the same name, block, door and phone. Both entries are confirmed, and each promised 4 beds, so 8 people count as safe in his 4.
13. **Should a warden be mailed when their own round asks their own household?** They aren't, as nobody is mailed of their own step. NOTES.md says that a household is mailed when it's asked, and one line among hundreds is easily missed.
14. **How soon must a removed household's details be erased?** The page says that they are, but its needs could still be read in the data folder after the server had stopped. They were gone after the next start.

### What I tried, and found nothing wrong with
- A minute before and after 7, 30 and 180 days, and 100 years on, in a plan, a search, a proposal and the overview. A flag also came by itself on an overview that was left open.
- Upgrading the last release's data, apart from question 9, and starting that release on it again.
- Two coordinators demoting each other at once, 40 times. Inviting an address that has an account or a disabled one, and withdrawing someone who has joined.
- News that came while a slow relay had the last mail, a relay that hung on one address, a kill during that, and 45 changes in a row. The later news was mailed, the others' warnings weren't held up, and the 45 made 30 mails.
- Registering with a lost reply, offline, and with a reload. Saving a household that someone else had changed. Back after signing out, with a door half typed.
- A roll call of 61 households printed to PDF, and a short one from a dark screen. Eight of the wardens' screens at 360 pixels wide, where none scrolled sideways.

I couldn't try a backup, since `stet deploy docker` needs a tool that this machine lacks. I read the phone links, but had no phone to dial them.
