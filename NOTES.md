# Notes

## Rules that must always hold
1. Regrouping never moves anything. Changing an object's parent, or dissolving its group, leaves every object's position and facing on the stage as they were.
2. An object that's locked to a real prop never moves or disappears because of an edit to something else. Nor does such an edit change where a locked light or camera points.
3. In a duplicate, a link to something that was copied too points to that copy, and any other link keeps its target. The originals don't change.
4. A light or a camera never aims at something that's gone, and never swings because its target was regrouped, dissolved or deleted.
5. Every object stands on the stage through a chain of parents. None is inside itself, or left without its parent.
6. A prune never removes or moves any scenery, light or camera, and never changes an aim. Straight after one, the same prune removes nothing more.
7. What was a shot's subject, or inside one, is still one or inside one after any reparent.
8. A supervisor is told of every shot that an edit or a batch affects from start to end, including through a light with no aim, and of no other. A preview says just what the edit or the batch would then do.
9. An edit or a batch happens whole or not at all, and a batch leaves the objects and the shots exactly as its steps would if they were sent one at a time.
10. Changes that arrive together can't break a rule between them. A read or a preview sees the set at just one revision, and nobody sees or changes it between a batch's steps.
11. Whatever was saved can be loaded again.
12. An account has at most one token that works. Nothing is saved under a token after its replacement has been answered, and an account can't put off that answer by keeping busy.
13. No request but a health check is answered with part of its query ignored.

## Other rules
These are the ones that neither SPEC.md nor README.md gives.

### Objects and aims
- A set may have 20,000 objects, nested to any depth. An object stands within 1,000 km of the stage's origin along each axis.
- A name has 1 to 200 characters, whether it's an account's, a set's, an object's, a shot's or a prop's.
- A copy is never locked, and keeps its original's name. Shots go on naming the originals.
- An `aim` can't name the object as its own target. A light or a camera becomes that only by a repair, when its target was inside it, or as a copy of one that is. It then carries the spot around with it.
- A repaired aim counts like any other. If it now belongs to the stage, a light counts for every shot and a camera covers the whole set. If its light or camera is locked, the new target can't be moved in a way that shifts the spot.

### Locks
- A lock doesn't hold what's inside the object, and doesn't refuse a move that leaves everything where it was.
- Locking an object again to the same prop succeeds, and is saved as an edit.
- A refusal names just one lock. If a move would both carry a locked object and swing a locked light or camera, it names the one that it would carry. A batch's step that breaks several locks may name another of them than it would alone.

### Shots
- A set may have 1,000 shots, with 200,000 subjects in all. A dissolve that would pass that is refused, as a reparent is.
- An object that became a subject by being reparented stays one, even if it's put back, until the shot is replaced.
- A shot whose camera is deleted stays in the plan without one. If it has no subjects either, it covers nothing, so no light counts for it.

### Revisions and the history
- Each saved edit or batch, and each change to a shot, adds one to the set's revision. Only edits and batches are in its history, which is kept for good and never rewritten.
- Ids are never used again, even a dropped shot's, or those that a saved batch made and removed.

### Batches
- A batch's 400 names one faulty step. If one step's fields are wrong and another misuses a label, it names the one with the wrong fields.
- A step that names a copy that was never made gets `no_such_object`, whatever else is wrong with it. A label whose object has gone is refused just as that id would be, so another fault of the step may come first.
- `copy_of` may name an original that has since gone, as long as its copy hasn't.

### Queries
- A query's first unknown name is the one that's refused. That comes after a 401, a 403 or a path that no route has, and before the path's ids, the body or an idempotency key are looked at.
- A blank `based_on`, `shot` or `limit` gets 400, and so does a `limit` outside 1 to 100. A blank `after` asks for the first page.

### Accounts and tokens
- An account can't be removed or given another role. To shut someone out, an admin replaces their token.
- A token has to work when the whole of its request has arrived. A read or a preview that's under way by then may finish after the token's replacement. A write that's waiting for its set gets its 401 when its turn comes.
