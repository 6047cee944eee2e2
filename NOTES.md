# Notes

## Open questions
- **Should age win over the total?** The brief says to pair the bins oldest first, so the plan does, even where other pairs would rescue more. A member may record any other combination that's in range.
- **How wide is a bin?** The brief gives a bin one measured size, so every piece in it is taken to be exactly that size. A leader who wants to allow for the gauge's error has to narrow the range.
- **Can two models share a bin of balls?** Here a bin belongs to one model, so that two plans can't both count on the same balls.

## Rules that always hold
Who may do what:
- A visitor sees nothing, and nobody joins without an invitation.
- A member sees all of the circle's models, bins, plans and batches. They count pieces into bins, correct bins, record batches, and undo their own batches.
- Only a leader or an admin adds or changes a model, with its acceptable looseness and its balls per bearing, or undoes someone else's batch.
- Only leaders and admins see email addresses, or invite and disable members. Only an admin gives out roles.

The plan:
- Every combination in the plan is within the acceptable range.
- The plan never uses more than a bin holds.
- The plan never uses a bin while an older one that would fit in its place has pieces to spare.
- No ring is said to have no partner if one more bearing could be made from what the plan leaves over.

The records:
- A batch takes its outer rings, inner rings and balls together or not at all, even when two members draw on one bin. No bin goes below zero.
- No batch is recorded outside its model's range, or from another model's bins.
- A recorded batch is never rewritten or removed. It can be undone, once.
- A bin's count is the sum of its history, which is never rewritten.
- Nobody counts, records or undoes in someone else's name.
