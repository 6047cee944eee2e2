# Reviews

## 2027-01-09, at ed86df1
I found three bugs, each in a scene with the real page. All start from TICKET.md's shelf, where OR-1 holds 30 rings of 42.000 mm.

### Bugs, worst first
**1. A late recount isn't stopped if its member has just added pieces, so used rings come back.**
- Input: Ann opens OR-1's screen and counts its 30 rings. Bo records a batch of 10 from OR-1, IR-2 and B-3. Eleven minutes later, on the same screen, Ann adds 5 with Add pieces, and then saves a recount of 35.
- Right answer: the recount is stopped once, and the bin stays at 25. NOTES.md says so of any change to its pieces since she opened the screen. It is stopped after nine minutes, or with no top-up.
- What it did: it saved 35 at the first press, with a line of +10. The form showed "The records say 25", but no warning. The records now have 10 rings that are already in Bo's bearings.

**2. Whoever saves a size isn't told of the bad batches, if the save's reply is lost for long.**
- Input: Bo records 10 from OR-1, IR-2 and B-3. Ann corrects OR-1 to 42.020. The server saves it, but its replies to saves are lost for a minute, by `tab.set_network(:lost_reply(100))`. With the network back, she presses Save details until the form closes, which takes three presses.
- Right answer: she's told that batch 1's 10 bearings are out of range, as NOTES.md promises, or at least that the batches couldn't be checked.
- What it did: it said "This may or may not have been saved", then "That wasn't saved", then "Your earlier try was saved", and closed. Nothing mentioned a batch, though the rescued bearings fell from 10 to 0. Reloading while the reply is awaited loses the warning too. It does come after a minute wholly offline, and after a restart.

**3. A former leader can undo a batch that they finished for someone else.**
- Input: Ann takes 20 from OR-1, IR-2 and B-3. Cy, a leader, finishes her job with 15 good. An admin makes Cy a member. Cy opens Batches and undoes batch 1.
- Right answer: no Undo is offered, and the call is refused. TICKET.md and NOTES.md both say that only a leader can undo that batch.
- What it did: it offered the undo and accepted it, and the bins went from 15, 15 and 680 to 30, 30 and 800.

### For the owner to decide
README.md or NOTES.md allows each of these. I tried them, and they could hurt.
- **Should a move be able to stop someone else's job?** This is NOTES.md's open question. Ann takes 20, and Bo moves OR-1 to 6204 C3. Her form then starts at 0 good, and one press puts all 20 rings back, for the other model to plan on, even if she has assembled them. The form gives the reason, but doesn't say that she can move the bin back herself.
- **Should a corrected date keep old rings from getting their age back?** A job takes all 30 of OR-1, its date is corrected to 2025-11-01, and one ring of 2027-03-01 is added. When the job gives the 30 back, all 31 are dated 2027-03-01, so the oldest rings go last.
- **Should one bin of far larger balls hide the advice?** With inner rings of 25.975 mm in place of IR-2, 6204 is advised 240 balls of 8.003 mm, for 30 bearings. Count a bin of 12 mm balls under it by mistake, and there's no advice, and no reason why, until that bin is moved out.
- **Should the warning after a new size name each batch's model?** Once OR-1 is in 6204 C3, that model's Batches says that none has been recorded, while its bad batch is listed under 6204.
- **A replacement batch still leaves a recounted bin short,** as the owner has accepted. Record 10, recount OR-1 to 17, undo, and record 8: it holds 9.

### What else I tried, and found sound
- On the built server, eight callers at once made some 3,900 moves, top-ups, recounts, corrections, jobs, finishes, batches, undos and changes of settings, on 45 bins in three models. Every plan matched a separate planner, and the histories and the pieces at the bench added up. All was the same after `kill -9`.
- Visitors, a post from another site, numbers up to 2^63 - 1, and a leader inviting a taken address or withdrawing an active member.
- On the page: commas, wide digits and extra places in numbers, two-digit years, bad addresses and page numbers, searching the bins, two people correcting one bin, a hidden tab, a move under an open finish, and pressing again after a lost reply to a new bin, a top-up or a batch.
- 4,200 bins with 200 different sizes of ball took 4 to 6 s to plan, where README.md's hardest shelves take 2 s. Print gives only the shown 100 lines of a longer plan. A model's name with 40 wide letters and no break overflows a bin's screen on a phone.

## 2027-01-09, a second look, at fce2882
I found two more bugs, each in a scene with the real page. Like bug 1 above, both let through a save that NOTES.md says is stopped once. But neither needs a wait of ten minutes, so try them after any fix for that one. All start from TICKET.md's shelf. The code hasn't changed since the review above, so its bugs are still open.

### Bugs, worst first
**1. After signing in again, a late recount, top-up or batch isn't stopped.** Every session ends 30 days after its sign-in, even while it's in use, and the page then asks for the password over the open screen.
- Input: Ann opens OR-1's screen and counts its 30 rings. Her session ends, by those 30 days or because she changed her password on another device. Bo records 10 from OR-1, IR-2 and B-3. Ann signs in again on that screen, and saves a recount of 30.
- Right answer: it's stopped once, and the bin stays at 20, since its pieces have changed since she opened the screen. It is stopped if her session doesn't end.
- What it did: it saved 30 at the first press, with a line of +10, so the records have 10 rings that are already in Bo's bearings. The form said "The records say 20", but gave no warning. It does the same if she had typed 30 before the session ended.
- The other two checks are lost in the same way. If Bo corrects OR-1 to 42.008 while she's signed out, the 5 rings that she measured at 42.000 are added to it at the first press. If Lea sets 9 balls per bearing, Ann's batch of 10, which she made with 8, is recorded at the first press and takes 90 balls.

**2. A save that waits out a few seconds offline lets the next late save through.**
- Input: Ann opens OR-1's screen and counts its 30 rings. Her tab goes offline, by `tab.set_network(:offline)`, and Bo records 10 from OR-1, IR-2 and B-3. She adds 5 with Add pieces. Three seconds later the network is back, and that's saved. She then saves a recount of 35.
- Right answer: the recount is stopped once, and the bin stays at 25. It is stopped if the tab stays online, or if she saves nothing while it's offline.
- What it did: it saved 35 at the first press, with a line of +10 and no warning.
- Correcting only the bin's place, instead of the top-up, does it too. So does finishing a job with no good bearings, on the plan's screen: Lea set 9 balls per bearing during the outage, and Ann's direct batch of 10 then took 90 balls at the first press.

### For the owner to decide
- **Should a recount still be stopped after a reload, or after Back?** NOTES.md only covers changes since the bin's screen was opened, and each of those opens it afresh. Ann opens OR-1 and counts 30, and Bo records 10. She reloads, as a phone may do by itself, or follows "Bins of 6204" and goes Back. Her recount of 30 is then saved at the first press, and brings back the 10 used rings.
- **Should a new bin's date follow the calendar on a screen that stays open?** With Bins left open from March 1, a tray that's counted on March 3 is dated March 1, unless its member changes the field. It then goes ahead of trays from March 2.

### What else I tried, and found sound
- Upgrades: data with batches, an undo and a recount, saved by the built servers of 0af2796, 847b5f3 and 8025735, was read by this one, and its batches were undone correctly. The first release refuses data that has a job and a move, and harms none of it.
- The data folder: a journal that's cut short, altered or missing, a second server on the same folder, and DATA_THERE with no data. Each stops the server with a reason.
- Accounts: links that were used, withdrawn or sent to someone since disabled; a leader inviting again or withdrawing an invited admin; odd addresses; and restarts with ADMIN_EMAIL naming a demoted admin or a leader. Nobody gained a role or an account.
- Years of work: with 30,000 batches, and 10,200 bins in 40 more models, the overview, a plan, a search and a bin's history each came from the built server in under 0.05 s. Saves took under 0.03 s beside 20 callers reading the overview. A bin's screen fetches all of its history, which was about 5 MB for 30,000 lines.
- On the page: German and French browsers, where a size that could be two numbers is refused; time zones at +14 and -11 hours; bins from the years 1 and 1582; markup in a place; second pages of jobs and of history; sorting the bins; two changes of a range that cross; Back during a correction; a new batch under an open undo; a double press on a stopped recount; and about 1,200 random steps.
