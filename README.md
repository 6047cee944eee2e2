# Rings That Fit Together

A web app for a bearing plant's improvement circle. Members count leftover rings and stocked balls into bins by measured size. For each bearing model, the leader sets the acceptable looseness and the balls per bearing. The app pairs the bins oldest first, and shows what to assemble, which rings have no partner and why, and which grade of ball would rescue more. Members take work to the bench and record how it turned out, or record a batch directly, and every open screen follows.

    ADMIN_EMAIL=you@example.com ADMIN_PASSWORD=a-long-password stet run --watch

Open http://127.0.0.1:8081, sign in, and add a model or press "Load an example". Invite the circle under People. With no mail settings, each invitation's link is printed in the terminal. The server also starts with no settings at all, but nobody can sign in until it has had an admin. `stet run --watch` and the tests need Node 22.15 or later.

Press Take on a line of the plan to open a job. Its pieces leave their bins at once, so nobody else is offered them, and a recount covers only what's still in the bin. Its taker or a leader then presses Finish, and enters the good bearings and the scrap. That records a batch, and the rest goes back. To put everything back, finish with nothing good and nothing scrapped.

A recount, a top-up, a new job or a direct batch is stopped once if what it depends on has changed since its screen was opened. A reload, or leaving and coming back, opens the screen afresh, and earlier changes then stop nothing. So open a bin's screen before counting, and count again if it has reloaded.

A change of a bin's size always means that the bin was mismeasured, and pieces of another size get a new bin. So the batches that were made from it are checked again. Any that are now out of range are marked, and don't count as rescued unless later corrections bring them back. Whoever saves the size is told which they are, or that they couldn't be checked. A reload may lose that message, so look under Batches after one. An open job is stopped while it's out of range, or the balls per bearing have changed, and can then only be finished with no good bearings.

Any member can move a bin to another model, from the bin's screen. It keeps its label, its age and its history, and its batches stay with the model that they were made for. So does an open job, which is stopped until the bin is moved back. Finish a bin's jobs before moving it.

A mistaken batch is undone, and then recorded again. A job stays finished when its batch is undone, so a replacement with scrap takes a new job. The app can't know that one batch replaces another. A bin that was recounted after the mistaken batch gets nothing back, but the replacement still takes from it, so its count is left short. Recount it after recording the replacement. The undo names each such bin.

An admin can do all that a leader can, and can demote or disable any other admin. [NOTES.md](NOTES.md) has the rules, and the questions that the brief left open.

## What's proved
`stet prove` shows these of the plan that the server sends, for any saved bins and any settings:
- It's made from the model's saved settings, and from each of its bins that isn't empty, once and as it's saved.
- Every combination is within the acceptable range, and the plan never uses more than a bin holds.
- The oldest ring that can be rescued comes first, with its oldest partner and then the oldest balls, and each line takes all that it can. That decides who gets scarce balls. Of two bins from one day, the one that was counted first is older.
- Not one more bearing could be made from what the plan leaves over. Other pairs might rescue more in all.
- Each bin with rings left over is listed once, with how many, and with the one kind of reason that's true of it. The sizes that are suggested for a partner are just those that fit with the balls that are named, and the plan leaves enough of those for a bearing.
- The advised balls are just enough for the bearings that are promised, and those can be made from the leftover rings. If there's no advice, no size of ball that the model has a bin for would rescue any. That the advised grade is the best is only tested.

It shows these of the work that has been done:
- Each figure of rescued bearings, in all, for a model and for a week, counts just the batches that aren't undone, and that their bins' present sizes put within the range that they were made to.
- The bearings at the bench, in all and for a model, are just those of the open jobs. The rings scrapped are just those of the batches that aren't undone.
- When the page asks which of a bin's batches are out of range, it gets just those, and the sum of their bearings. Scrap alone is never among them. That none is listed twice is only tested.
- A move changes no model's bearings rescued or rings scrapped.
- Taking or finishing a job loses no piece and counts none twice: each bin's pieces come to the same, counting those in it, at the bench, in good bearings and scrapped.

It shows these of every change that the server can save, and they're checked again as each is saved:
- A new job, or a batch that's recorded directly, takes exactly its outer rings, inner rings and balls from three of its model's bins, in the same change. That change does nothing else to any bin.
- A job is never removed, and only changes by being finished, once, by its taker or a leader. Each of its pieces is then in a good bearing or the scrap of its one batch, or back in its bin. Those that go back bring their date, on the terms in NOTES.md, and the finish does nothing else to any bin.
- A good bearing is only recorded from bins that are then in its model, within that model's present range, at its bins' present sizes, and with the model's present number of balls.
- A batch is never removed, and only changes by being undone, once. That's by someone who is then a leader or an admin, or by its recorder, who for a job's batch has to have both taken and finished the job.
- An undo gives the batch's pieces back, scrap included, except to a bin whose history has a later recount. They bring their date, on the terms in NOTES.md, and the undo does nothing else to any bin. That every recount is written in the history as one, even if it only confirms the count, is only tested.
- A bin's size only changes with a line in its history. Its date only changes by a top-up, by a finish, by an undo, or with a line that has the old and new dates.
- A bin's count is the sum of its history. Lines are never changed or removed, and nobody adds one in someone else's name.
- A line of history that names a job or a batch is only written as that job is taken or finished, or that batch is recorded or undone. A line for pieces counted in adds some. One for a corrected size or date, or for a move, changes no count.
- A bin is in one model, which exists. That only changes with a line in its history that has the old model and the new, and such a change does nothing else to any bin.
- A bin is never removed, and always holds the same kind of part. It's never dated later than today, in the time zone that's furthest ahead.
- Only a leader or an admin adds or changes a model. Each change of its range or its balls per bearing raises its revision, by which a late job or batch is known, and nothing else does.

Refusing everything would keep those rules, so these are proved too:
- A job or a direct batch is accepted exactly when its member saw the current range, balls per bearing and revision, and its bins are the model's, are in range and hold enough. It's saved with the bins and the number of bearings that were asked for.
- A finish is accepted exactly when the job is open, it comes from its taker or a leader, the good bearings and the scrap are no more than was taken, and the job isn't stopped or has no good bearings. Its batch has the good bearings, the scrap and the note that were entered.
- An undo is accepted from a leader or an admin, from whoever recorded a direct batch, and from whoever both took and finished its job, unless it has been undone already.
- A move is accepted exactly when the bin and the model exist, and the bin isn't in that model already. The bin is then in the model that was asked for.
- A new bin gets a number that no other has, and its member is told that number.
- A new bin, a top-up and a recount leave the count that was asked for, and a top-up only goes into a bin of the size that its member saw. When they're accepted is only tested.
- A top-up gives an empty bin the new pieces' date, and any other the earlier of the two.

What a member "saw" is whatever their page tells the server, and nothing about the page is proved. Nor is it proved that a recount is stopped when the bin changed during the count, or a top-up when its size was changed and changed back.

The proofs say nothing of a call that panics or runs out of time, which saves nothing. They take it on trust that Stet's store finds the rows that it's asked for, and saves each change whole, one at a time. They cover the changes that this release makes. Data that an earlier release saved is only checked for each bin's count being the sum of its history. Batches from the first release kept no dates, so undoing one changes none.

## What's checked on every call
- No count is below zero, and no job or good bearing is outside the range that's saved with it, whichever code saves it.
- Only a leader or an admin can set someone else's name.

## What's only tested
- All that the page does with a plan: its words, its totals and its drawings. Also the overview's other figures, which weeks it shows, the list of batches with its marks and its search, the warning after a new size, even with lost replies, who is offered an undo, and which bins it names.
- The lists of open jobs, with their order and their marks, how many of a bin's pieces are at the bench, and what the form for finishing says will go back.
- The models that a move offers, their names in its line of history, and that it doesn't stop a recount or a top-up.
- Which bin of balls the advice takes for the middle one, that no other grade within reach would rescue more than the advised one, and which wins a tie. Also the order of the rings with no partner, and which bin of balls is named beside them.
- That assembling one line leaves the others alone.
- That a correction saves the details that were asked for, that a late recount is refused but not for a corrected date, and that models' names differ. src/routes.tests runs generated work on the server and on a plain ledger, and compares their bins, plans, jobs and figures.
- That the page tells the server what its member really saw, so that a change while they were at the bench stops their top-up, recount, new job or batch, just once. src/late_saves.tests generates shifts with long waits, outages, lost replies, restarts and new sign-ins.
- Members racing for one bin, to move one or to finish one job, lost replies, crashes and failing disks.
- That visitors see and change nothing, that nobody joins without an invitation, who may invite, disable and give roles, and that members can't see email addresses. The circle shares every other row, so no table is private.
- Speed, on the built server. It plans a model of 1,040 bins in about 0.03 s, and the hardest shelves of 4,200 in about 2 s. The time grows with the square of the bins of rings, and with the sizes of ball that the advice tries.

`stet test --thorough --scripts` runs them all, apart from one thing. That a screen which the server drew stays open through a new sign-in is only tested by `stet test src/late_saves.tests --browser`.

## Finding your way
- share/fit.stet says what a good bearing is, and src/planner.stet pairs the bins.
- src/jobs.stet takes and finishes jobs, and src/bench.stet lists the open ones and says which are stopped.
- site/src/stopping.stet stops a late save.
- src/batch_range.stet says whether a recorded batch is still in range.
- A file whose name ends in _proof.stet says what the claims in the file beside it mean.
- src/rows.stet and src/state.stet have the saved data and its rules, which src/bin_rules.stet, src/batch_rules.stet and src/job_rules.stet spell out. src/access.stet says who may do what. Run `stet accept` after changing a saved type.
- The files that src/routes.stet lists export what the screens in site/src/ call. Each one's scenes are in the .tests file beside it.

The page uses Stet's look, data tables, dialogs, toasts and icons. It leaves widgets/tabs, since a model's sections are links with addresses of their own, and widgets/range_slider, since limits are typed to a tenth of a micron. It leaves widgets/combobox for plain selects, which suit a phone at the bench, and usually open on the right bins or have only a few models. The rings with no partner are a list and not a table, since each has a sentence of advice.

## Putting it online
Stet's pages are experimental, and `stet doc KNOWN.pages` lists their known bugs.

For a hosting service, run `stet release --verify --target x86_64-linux-gnu` and then `stet deploy docker`, which adds a Dockerfile and out/backup. Ship everything in out/, and give it these settings. `stet doc DEPLOY BACKUPS` has the rest.
- HOST=0.0.0.0 serves other machines, and PORT is 8080 by default. HOSTS lists the names that people call it by, separated by commas, such as notes.example.com or a router's nas.lan or nas.fritz.box. The server refuses any other, apart from an address or a local name such as localhost.
- STET_BEHIND_PROXY=https says that a proxy in front of it handles TLS. With no proxy, as on a local network, set it to `none`. Passwords and cookies then travel unencrypted.
- DATA is the folder that it saves in, which has to be on a disk that lasts. After the first start, set DATA_THERE=1, so that it won't start empty if that disk is missing. Back it up with `out/backup --from FOLDER --to NEW_FOLDER`, and never with cp.
- ADMIN_EMAIL and ADMIN_PASSWORD add an admin. Use an address that's yours, since its mail can reset the password. If no admin can sign in, a new address adds another.
- SMTP is the mail relay's HOST:PORT, and SMTP_LOGIN is user:password@HOST if it needs a login. MAIL_FROM is the sender's address, and SITE_URL is where a mail's links lead.
