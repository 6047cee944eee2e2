# Notes

## Open questions
None.

## Rules that always hold
Who may do what:
- A visitor sees nothing, and nobody joins without an invitation.
- A member sees all of the circle's models, bins, plans, jobs and batches. They count pieces into bins, correct and move bins, take work to the bench, record batches, finish their own jobs and undo their own batches.
- Only a leader or an admin adds or changes a model, with its acceptable looseness and its balls per bearing, finishes someone else's job, or undoes someone else's batch.
- Only someone who is a leader or an admin now can undo a batch that was finished for someone else, even if they finished it themselves.
- Only leaders and admins see email addresses, or invite and disable members. Only an admin gives out roles.

The plan:
- Every combination in the plan is within the acceptable range.
- The plan never uses more than a bin holds.
- The plan never uses a bin while an older one that would fit in its place has pieces to spare.
- No ring is said to have no partner if one more bearing could be made from what the plan leaves over, and the reason that's given for it is true.
- The advised balls would make the bearings that are promised, from the rings that the plan leaves over.

The records:
- A job, or a batch that's recorded directly, takes its outer rings, inner rings and balls together or not at all, even when two members draw on one bin. No bin goes below zero.
- Every piece that a job takes is accounted for exactly once: at the bench, in a good bearing, scrapped, or back in its bin.
- A job is never rewritten or removed. It's finished only once, even when two people act at the same moment.
- Taking or finishing a job, or recording or undoing a batch, changes its three bins' counts, and nothing else about any bin. The one exception is that pieces which come back bring their date.
- No job is taken and no good bearing is recorded outside its model's range, or from another model's bins.
- No bearing counts as rescued while its bins' present sizes put it outside the range that it was made to.
- A recorded batch is never rewritten or removed. It can be undone, once.
- Pieces are only added to a bin at the size that their member saw.
- Whoever saves a size that puts batches out of range, and stays on the page, is told which, or that they couldn't be checked.
- No recount, top-up, new job or direct batch is saved at the first press over a change that should stop it, while its screen stays open.
- A bin's count is the sum of its history, which is never rewritten. Each line does what it says, and every recount and change of size has one.
- A bin's date changes only by a top-up, by a finish, by an undo, or with a line in its history.
- A move changes that one bin's model, and nothing else about any bin.
- A bin is in exactly one model, and that only changes with a line in its history.
- A move never changes any model's bearings rescued or rings scrapped.
- Nobody counts, moves, takes, finishes, records or undoes in someone else's name.

## Other rules
- Sizes are in millimeters to four places, and looseness is in microns to one. Both ends of the range are acceptable, and neither can be below zero.
- The oldest bin of rings, outer or inner, takes the oldest partner that fits, and then the oldest balls. Of two bins from one day, the one that was counted first is older.
- Age wins over the total, even where other pairs would rescue more. A member may take or record any other combination that's in range.
- Every piece in a bin is taken to be exactly its size, so a leader who wants to allow for the gauge's error has to narrow the range.
- One bearing's balls all come from one bin.
- A bin is as old as the oldest pieces that were counted into it since it was last empty. A recount leaves its date alone. No bin is dated later than today, in the time zone that's furthest ahead.
- Pieces that a finish or an undo gives back come with the date that their bin had when they left it, which for a job is when it was taken. As with a top-up, an empty bin takes that date, and any other takes the earlier of the two. The date stays if the bin gets nothing back, if someone has corrected its date since they left, or if the batch is from before batches kept dates. It also stays if the server's clock has been set back to before the pieces' date.
- The line for a corrected date has who, when, and the old and new dates. It moves no pieces, and doesn't stop anyone's recount.
- Bins and models are never removed. A bin that was added by mistake is recounted to zero, and empty bins are hidden unless someone asks for them.
- A recount is stopped once if the bin's pieces or size have changed since its member opened the bin's screen, and a top-up if its size has. So is a new job or a direct batch, if the acceptable looseness or the balls per bearing have changed since they opened the plan. A finish isn't, since it goes by the present settings.
- That holds however long the screen has been open, whatever else its member has saved there, and across an outage or a new sign-in. A change counts even if it has been changed back, or was their own in another tab. Their own saves on that screen never count.
- The next press is accepted, unless another such change has reached the server or the page. A new size stops both a top-up and a recount, once each. A job and a direct batch share one stop.
- After "This may or may not have been saved", that form's next press is taken for a second try, so that nothing is saved twice. A different entry may then need another press.
- A batch keeps the sizes and the settings that it was made to. Unless it's undone or is scrap alone, it's out of range whenever its three bins' present sizes give a looseness outside that range. The list then marks it, and shows its recorded and its present looseness. No pieces move.
- Whoever saves a new size is told which of that bin's batches, in any model, are now out of range, if any, and how many bearings that is. That's as soon as the page knows of the size, even if the save's reply was lost. If they close the form while it's in doubt, they're told that the batches couldn't be checked, and where to look. Either message stays until it's dismissed.
- An undo gives back the good bearings' pieces and the scrap, even to a bin whose size has been corrected, or that's now in another model. Only a bin that has been recounted since the batch was recorded gets nothing. The question before it names each such bin that the batch has pieces from, as they stand when Undo is pressed, and says to recount it after recording any replacement. The message afterwards says the same of each bin that got nothing.
- A search of the batches matches parts of words, including those of a batch's job and its taker. But among a batch's bins, a word that's written as a whole label, in either case, matches only that bin, even if there's no such bin.
- The advice on balls tries each size that the model has stocked, and each whole micron up to 10 either side of its middle bin of balls, by size. That's chosen from the bins that hold balls or that any job or batch has drawn on, even a finished or an undone one or another model's, and from them all only if there are none. Of two middle bins, it's the larger. A tie goes to a stocked size, then to the nearest to that middle bin's, and then to the smaller. It counts on the plan being assembled first, since new balls can change the plan.
- An archived model is listed apart, and its plan is left out of the overview's totals. It still works, its open jobs are listed, and its bearings at the bench, rescued bearings and scrapped rings count in the totals, as the example's do.
- The overview's weeks run from Monday, in UTC.
- No model can be given another's name, whatever the case, the spacing or any characters that can't be seen, so 6204 ZZ and 6204zz are one name.

Moves:
- Any member can move a bin to another model, even if it's empty or either model is archived. A move to the model that it's in, or to one that doesn't exist, is refused. With only one model, no move is offered.
- The form lists the other models by name, marks the archived ones, and starts with none chosen. A move goes from wherever the bin is by then, so someone else's move only stops it if that was to the same model.
- The bin keeps its label, part, size, count, date, place and history. It's in the new model's list, plan and advice on balls at once, at its own age.
- The line for a move has who, when, and both models by their present names. It moves no pieces, and doesn't stop anyone's recount or top-up.
- Batches and jobs stay with their model, and count there. So does the scrap of a job that's finished after a move.
- If some of the bin's pieces are at the bench, the form says how many, and that their jobs are stopped while it's in another model.
- An open form for a job or a direct batch says so if one of its bins has been moved away, and is refused.

Jobs:
- Taking a job is accepted exactly when recording that batch would be. Its pieces leave their bins at once, so the plan doesn't see them and a recount doesn't cover them.
- Open jobs are listed oldest first, above their model's plan and on the overview. A bin's screen and its recount form say how many of its pieces are at the bench.
- A finish has from 0 good bearings to the number taken, and no more scrap of a part than those leave of it. All other pieces go back, even to a bin that has since been recounted, moved or given another size.
- A bin's history has a line for what a job took, and one for what came back, if anything did. So a finish that gives a bin nothing doesn't stop its recount.
- A finish records one batch, in the finisher's name, at the present sizes and settings, and that takes nothing more. With nothing good and nothing scrapped there's no batch, and any note is shown in the bins' histories.
- A job is stopped while its bins' present sizes are outside the model's present range, the balls per bearing differ from when it was taken, or one of its bins is in another model. It's marked with each reason, and can only be finished with no good bearings.
- A job stays finished when its batch is undone.
- Only good bearings count as rescued, in the week of the finish. The rings scrapped are the outer and inner rings of every batch that isn't undone, even one that's out of range.
