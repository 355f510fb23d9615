# Reviews

## 2027-01-09, at de43ccb (after batches and prune)
**No bug found.**

### What was tried
All of it went through the built program, on Postgres.
- About 39,000 random edits and batches, with labels, `copy_of`, locks, shots and odd names, against a model written for this review. Every report, preview, history entry and stored set agreed, and so did which requests and steps were refused.
- Nulls, repeated fields, the ends of the integers, labels that look like ids, and odd queries and cursors. Callers with no token, a wrong one, or too low a role.
- Twelve callers at once with one idempotency key, and with one `based_on`. Each time, one edit was saved.
- Killing the server during a batch. The set was unchanged after the restart, and the retry was saved once.
- Full sets: as deep and as wide as they can be, with 1,000 shots, and with all but one object locked and aimed under the longest names. Alone, an edit took under a second, and a batch of 100 steps 1.4 to 2.1 s.
- 26 such batches at once on one set. 18 were saved, and the rest got 503 after 30 s and saved nothing.

### For the owner to decide
Each of these was seen. None breaks a stated rule, but each could hurt a user. The likeliest to hurt is first.

1. **After a regroup and a prune, a shot can go quiet about its scenery.** A shot's subject is a booth that holds a table. A batch reparents the table to another group, and prunes 0. Its report lists the shot, which is left with no subjects. Moving or deleting the table after that reports no shot. Dissolving the booth would have made the table a subject. Should a shot keep what's regrouped out of its subject?
2. **A light stops counting for a shot that it still points at.** A light aims at a booth, and a shot's subject is the booth's table. The table is reparented, and stays where it stood. That report says that the light `left`, and later moves of the light report no shot.
3. **A prune removes an empty group that's used as a mark to aim at,** even by a locked light. The light keeps its spot and is listed in `reaimed`, but there's no mark left to move. Should a group that something aims at, or that a shot names, count as empty?
4. **An aim at a dissolved group no longer follows what was in it.** Dissolve a booth that a light and a camera aim at, and then move its table by 5 m. Both go on pointing at the old spot. If the booth stood on the stage, that camera's shots are now affected by any scenery in the set.
5. **`prop_moved` can't move two nested objects that are locked to one prop.** Lock a car and the door inside it to "car". Moving the car with `prop_moved` gets 409 `locked`, naming the door, even if the door has had its own move first. The door has to be unlocked or reparented, though README.md says that each just needs a move of its own. If the two aren't nested, one moves, and nothing says that the other was left behind.
6. **One locked empty group refuses every prune around it,** and so any batch with such a step. This is the open question in NOTES.md.
7. **The history's times can run backward when edits wait for each other.** With 21 edits sent to one full set, revision 1030 had a `made_at` 1.8 s before that of revision 1029. The revisions are in the right order. Should `made_at` be when the edit was saved?
