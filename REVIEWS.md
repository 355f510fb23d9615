# Reviews

## 2027-01-09, at de43ccb (after batches and prune)
**No bug found.**

### What was tried
All of it went through the built program, on Postgres.
- About 39,000 random edits and batches, with labels, `copy_of`, locks, shots and odd names, against a model written for this review. Every report, preview, history entry and stored set agreed, and so did which requests and steps were refused.
- Nulls, repeated fields, the ends of the integers, labels that look like ids, and odd queries and cursors. Callers with no token, a wrong one, or too low a role.
- Twelve callers at once with one idempotency key, and with one `based_on`. Each time, one edit was saved.
- Killing the server during a batch. The set was unchanged after the restart, and the retry was saved once.
- Full sets: as deep and as wide as they can be, with 1,000 shots, and with all but one object locked and aimed under the longest names. Alone, an edit took under a second, and a batch of 100 steps 1.4 to 2.1 s.
- 26 such batches at once on one set. 18 were saved, and the rest got 503 after 30 s and saved nothing.

### For the owner to decide
Each of these was seen. None breaks a stated rule, but each could hurt a user. The likeliest to hurt is first.

1. **After a regroup and a prune, a shot can go quiet about its scenery.** A shot's subject is a booth that holds a table. A batch reparents the table to another group, and prunes 0. Its report lists the shot, which is left with no subjects. Moving or deleting the table after that reports no shot. Dissolving the booth would have made the table a subject. Should a shot keep what's regrouped out of its subject?
2. **A light stops counting for a shot that it still points at.** A light aims at a booth, and a shot's subject is the booth's table. The table is reparented, and stays where it stood. That report says that the light `left`, and later moves of the light report no shot.
3. **A prune removes an empty group that's used as a mark to aim at,** even by a locked light. The light keeps its spot and is listed in `reaimed`, but there's no mark left to move. Should a group that something aims at, or that a shot names, count as empty?
4. **An aim at a dissolved group no longer follows what was in it.** Dissolve a booth that a light and a camera aim at, and then move its table by 5 m. Both go on pointing at the old spot. If the booth stood on the stage, that camera's shots are now affected by any scenery in the set.
5. **`prop_moved` can't move two nested objects that are locked to one prop.** Lock a car and the door inside it to "car". Moving the car with `prop_moved` gets 409 `locked`, naming the door, even if the door has had its own move first. The door has to be unlocked or reparented, though README.md says that each just needs a move of its own. If the two aren't nested, one moves, and nothing says that the other was left behind.
6. **One locked empty group refuses every prune around it,** and so any batch with such a step. This is the open question in NOTES.md.
7. **The history's times can run backward when edits wait for each other.** With 21 edits sent to one full set, revision 1030 had a `made_at` 1.8 s before that of revision 1029. The revisions are in the right order. Should `made_at` be when the edit was saved?

## 2027-01-09, at 5ad3e77 (the same code, where the review above didn't look)
**One bug found.**

### The bug: an admin who has been shut out can get back in
**Input.** Account N is an admin other than account 1, and has token T.
1. Its holder sends the headers of `POST /accounts/N/token`, with T and `Content-Length: 2`, and holds back the body.
2. Another admin replaces N's token, and gets 201 with token U. `GET /sets` with T now gets 401.
3. Within 2.5 s of step 1, the holder sends the body, `{}`.

**The right answer.** Step 3 is refused, and U stays the account's token. README.md says that a new token "ends the account's last one", and NOTES.md that this is how to shut someone out, which is the only way there is.

**What it did.** Step 3 got 201 and a new token, which then added another admin. U got 401. The holder needn't know when step 2 will come: a client that opened such a request each second, and finished it once it saw a 401, got back in 10 times out of 10.

Other writes get through in the same way. A held `POST /accounts` added an admin, and a held `delete` was saved. So was an artist's `delete` that was only waiting behind five batches, 5 s after the artist was shut out. A body that's held for 4 s or more gets 503, and does nothing.

### What else was tried
All of it went through the built program, on Postgres, and none of it found a bug.
- 1,200 batches from six artists, retried under their keys through two servers, while database connections were cut 416 times, 116 of them just after a commit. Each was saved once, with the right author and report. Paging and `?shot=` missed nothing, and replaying the history into a new set gave the same reports and objects.
- One idempotency key across accounts, sets, queries, previews and a new token, and keys on the routes for shots, sets and accounts. Odd request targets, malformed `copy_of`, broken UTF-8, and JSON that's nested 100,000 deep.
- Four copies starting together on an empty schema. An upgrade from 6085a61, with the old build still serving, killed while it built an index and then started again.
- Full sets with shuffled nesting, shots of 20,000 subjects, and names that are all escapes. Batches of 100 steps took up to 3.6 s, where those of test/largest_batch.py took up to 4.3 s. Also 40 reads or previews of a full set at once, and large edits while an old snapshot was held, as by a backup.

### For the owner to decide
Each of these was seen, and none breaks a stated rule. They're numbered on from the list above, which still stands.

8. **A shot's subjects can be lost without a trace.** A `PUT` of a shot can't take `based_on`, so it overwrites whatever another supervisor has just changed. One that leaves out `subjects`, as to rename the shot, empties them, and moving them then reports no shot. The history has no entry to get them back from.
9. **Deleting a camera can make its shot go quiet.** A shot has no subjects, and its camera aims at a table. The delete's report lists the shot, but moving the table after that doesn't. Nor can the shot be given a subject until it has a camera again. Should it keep its camera's target?
10. **Deleting one object can freeze the group that held it.** A locked light outside a room aims at a table inside it. Delete the table, and moving the room gets 409 `locked`, though nothing in it is locked or was chosen as a target. NOTES.md has this rule.
11. **One busy set holds up the others.** With 24 batches of 100 steps sent to one full set, a read of a set with one object took 9 s, and a rename in it 13 s. With 8 there was no delay. README.md says only that the same set's changes wait.
12. **No route lists or shows accounts.** So the history's `author` is a number that nobody can look up, and an admin can't see which accounts someone added before they were shut out.
