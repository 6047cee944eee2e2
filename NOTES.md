# Notes

## Open questions
None.

## Rules that always hold
Who may do what:
- A visitor sees nothing, and nobody joins without an invitation.
- A member sees all of the circle's models, bins, plans, jobs and batches. They count, correct and move bins, take jobs, finish their own, and record batches. Nobody acts in someone else's name.
- Only a leader or an admin adds or changes a model, finishes someone else's job, sees email addresses, or invites and disables members. Only an admin gives out roles.
- A member can only undo a batch that they recorded directly, or whose job they both took and finished. Any other takes someone who is a leader or an admin now.

The plan:
- Every combination is within the acceptable range, and the plan never uses more than a bin holds.
- It never uses a bin while an older one that would fit in its place has pieces to spare.
- No ring is said to have no partner if one more bearing could be made from what the plan leaves over, and the reason that's given for it is true.
- The advised balls would make the bearings that are promised, from the rings that the plan leaves over.

Jobs and batches:
- A job or a direct batch takes its outer rings, inner rings and balls together or not at all, even when two members draw on one bin. No bin goes below zero.
- Every piece that a job takes is accounted for exactly once: at the bench, in a good bearing, scrapped, or back in its bin.
- No job or batch is ever rewritten or removed. A job is finished only once and a batch undone only once, even when two people act at the same moment.
- Taking or finishing a job, or recording or undoing a batch, changes its three bins' counts, and nothing else about any bin, except that pieces which come back bring their date.
- No job is taken and no good bearing is recorded outside its model's range, or from another model's bins.
- No bearing counts as rescued while its bins' present sizes put it outside the range that it was made to. Whoever saves such a size, and stays on the page, is told which batches those are, or that they couldn't be checked.

Bins:
- A bin's count is the sum of its history, which is never rewritten. Each line does what it says, and every recount, change of size and move has one.
- A bin's date changes only by a top-up, by a finish, by an undo, or with a line in its history.
- A bin is in exactly one model. A move changes that, but nothing else about any bin, and no model's bearings rescued or rings scrapped.
- Pieces are only added to a bin at the size that their member saw.
- No recount, top-up, new job or direct batch is saved at the first press over a change that should stop it, while its screen stays open.

## Other rules
Models and the plan:
- Sizes are in millimeters to four places, and looseness is in microns to one. Both ends of the range are acceptable, and neither can be below zero.
- No model can be given another's name, whatever the case, the spacing or any characters that can't be seen, so 6204 ZZ and 6204zz are one name.
- The oldest bin of rings, outer or inner, takes the oldest partner that fits, and then the oldest balls. Of two bins from one day, the one that was counted first is older. One bearing's balls all come from one bin.
- The advice on balls tries each size that the model has stocked, and each whole micron up to 10 either side of its middle bin of balls, by size. That's chosen from the bins that hold balls or that any job or batch has drawn on, even a finished or an undone one or another model's, and from them all only if there are none. Of two middle bins, it's the larger. A tie goes to a stocked size, then to the nearest to that middle bin's, and then to the smaller. It counts on the plan being assembled first, since new balls can change the plan.

Bins:
- Bins and models are never removed. A bin that was added by mistake is recounted to zero, and empty bins are hidden unless someone asks for them.
- A bin is as old as the oldest pieces that have gone into it since it was last empty, and a recount leaves its date alone. No bin is dated later than today, in the time zone that's furthest ahead.
- Pieces from a finish or an undo come back with the date that their bin had when they left it, which for a job is when it was taken. They don't if someone has corrected the bin's date since, if their batch is from before batches kept dates, or if the server's clock has been set back to before their date.
- The line for a corrected date or a move has who, when, and the old and new dates, or both models by their present names.
- A bin can be moved to any other model, even if it's empty or either model is archived. The form lists the others by name, marks the archived ones and starts with none chosen, and isn't offered with only one model. A move goes from wherever the bin is by then, so someone else's only stops it if that was to the same model.
- A moved bin is in its new model's list, plan and advice at once. Its batches and jobs stay with their model, and count there, as does any later scrap. An open form for a job or a direct batch says that the bin has gone, and is refused.
- A bin's screen and its recount form say how many of its pieces are at the bench. If there are any, so does the form for a move, which warns that their jobs will be stopped.

Late saves:
- A save is stopped once by a change since its screen was opened: a top-up by a new size, a recount by any line in the bin's history but a corrected date or a move, and a new job or a direct batch by a new range or number of balls. A finish never is, since it goes by the present settings.
- That holds through a long wait, other saves, an outage or a new sign-in. A change counts even if it has been changed back, or was the member's own in another tab. Their own saves on that screen never count.
- The next press is accepted, unless another such change has reached the server or the page. A top-up and a recount each have their own stop, while a job and a direct batch share one.
- After "This may or may not have been saved", that form's next press is taken for a second try, so that nothing is saved twice. A different entry may then need another press.

Jobs and batches:
- A job or a direct batch may be any combination that's in range, and both are accepted on the same terms. Open jobs are listed oldest first, above their model's plan and on the overview.
- A job is stopped while its bins' present sizes are outside the model's present range, the balls per bearing differ from when it was taken, or one of its bins is in another model. It's marked with each reason, and can only be finished with no good bearings.
- A finish has from 0 good bearings to the number taken, and no more scrap of a part than those leave of it. All other pieces go back, even to a bin that has since been recounted, moved or given another size. A bin that gets nothing back gets no line in its history.
- A finish records one batch, in the finisher's name, at the present sizes and settings. With nothing good and nothing scrapped there's no batch, and any note is shown in the bins' histories.
- A batch keeps the sizes and the settings that it was made to. Unless it's undone or is scrap alone, it's marked while its three bins' present sizes put it outside that range, and shows its recorded and its present looseness.
- The warning after a new size names that bin's batches that are out of range, in any model, and how many bearings that is. It comes as soon as the page knows of the size, even if the save's reply was lost. A form that's closed while that's in doubt says where to look instead. Either message stays until it's dismissed.
- An undo gives back the good bearings' pieces and the scrap, even to a bin that has been moved or given another size, but not to one that has been recounted since the batch was recorded. The question before it, and the message after, each name the bins of that kind that the batch has pieces from, as they stand at the time, and say to recount them after any replacement.
- A search of the batches matches parts of words, including those of a batch's job and its taker. But among a batch's bins, a word that's written as a whole label, in either case, matches only that bin, even if there's no such bin.

The overview:
- Only good bearings count as rescued, in the week that their batch was recorded. Weeks run from Monday, in UTC. The rings scrapped are the outer and inner rings of every batch that isn't undone, even one that's out of range.
- An archived model is listed apart, and its plan is left out of the totals. It still works, its open jobs are listed, and its bearings at the bench, rescued bearings and scrapped rings count in the totals, as the example's do.
