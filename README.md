# Virtual set

This is an HTTP service that keeps a film crew's virtual sets in Postgres. A set is made of nested scenery, lights and cameras, some of which have to line up with real props on the stage. Artists regroup, dissolve, duplicate and delete those, and the service keeps the objects in place and the lights and cameras on their targets. Supervisors plan shots, and ask which of them an edit affects, before or after it's made.

## Running it
The server needs ADMIN_TOKEN, which is the first admin's token, and DATABASE_URL, which names a Postgres 14 or later. It makes its own tables, and listens on 127.0.0.1:8080, or on HOST and PORT. Any number of copies can share the database.

To try it, run these in bash from the project's top. They build the server, start it on a development database if DATABASE_URL isn't set, and wait until it's listening:

    stet build
    export ADMIN_TOKEN=$(openssl rand -hex 16)
    kit/bin/with-database tmp/main &
    curl -s -w '\n' --retry 30 --retry-connrefused --retry-delay 1 "127.0.0.1:${PORT:-8080}/healthz"

Then dress a set, plan a shot, and try some edits. The ids here are those of a new database:

    call() { curl -sS -w '\n' -H "Authorization: Bearer $ADMIN_TOKEN" "127.0.0.1:${PORT:-8080}$1" ${2:+--json} ${2:+"$2"}; }
    call /sets '{"name": "Diner"}'
    call /sets/1/edits '{"op": "add", "name": "booth", "kind": "group", "at": {"x": 1000, "turns": 1}}'
    call /sets/1/edits '{"op": "add", "name": "table", "kind": "scenery", "parent": 1, "at": {"x": 200}}'
    call /sets/1/edits '{"op": "add", "name": "lamp", "kind": "light", "parent": 1, "at": {"z": 2000}}'
    call /sets/1/edits '{"op": "add", "name": "A", "kind": "camera", "at": {"y": -4000}}'
    call /sets/1/edits '{"op": "aim", "object": 3, "target": 2}'
    call /sets/1/shots '{"name": "Breakfast", "camera": 4, "subjects": [2]}'
    call /sets/1/previews '{"op": "move", "object": 1, "to": {"x": 1500}}'    # It would affect shot 1.
    call /sets/1/edits '{"op": "duplicate", "object": 1, "at": {"x": 5000}}'  # Lamp 7 aims at table 6.
    call /sets/1/edits '{"op": "lock", "object": 2, "prop": "oak table"}'
    call /sets/1/edits '{"op": "move", "object": 1, "to": {"x": 1500}}'       # Refused: it holds the table.
    call /sets/1/edits '{"op": "dissolve", "object": 1}'                      # Nothing moves.
    call /sets/1

When you've finished, `kill $!` stops the server. To check a change to the code, run `stet prove --thorough` and then `stet test --thorough --scripts`. AGENTS.md says where things are.

## Routes
Each route takes a bearer token. The whole crew sees every set. A supervisor may do all that an artist may, and an admin all that a supervisor may.

| Route | Who | What it does |
|-|-|-|
| `GET /accounts` | artist | Lists every account's `id`, `name` and `role`, in order of id. The history's `author` is one of those ids |
| `POST /accounts` | admin | Adds `{name, role}`, where the role is `artist`, `supervisor` or `admin` |
| `POST /accounts/:id/token` | admin | Returns a new token, and ends the account's last one. Account 1's is ADMIN_TOKEN, which only that setting can change, so it gets 409 `token_is_a_setting` |
| `POST /sets`, `GET /sets` | artist | Adds `{name}`, or lists the sets |
| `GET /sets/:id` | artist | Shows its `revision`, and each object with its `local` and `on_stage` poses, `aim` and `locked_to` |
| `POST /sets/:id/edits` | artist | Makes an edit or a batch of them, and returns its report. With `?based_on=N`, it's refused unless the set is still at that revision |
| `POST /sets/:id/previews` | artist | Returns the same report or refusal, and saves nothing |
| `GET /sets/:id/edits` | artist | Lists the edits and batches, newest first. `?shot=N` keeps those that affected one shot |
| `GET /sets/:id/edits/:revision` | artist | Shows the edit that made that revision, with its author and its report |
| `GET /sets/:id/shots` | artist | Lists the planned `shots`, and the set's `revision` when they were read |
| `POST /sets/:id/shots` | supervisor | Plans `{name, camera, subjects}`, where `subjects` may be left out |
| `PUT` or `DELETE /sets/:id/shots/:shot` | supervisor | Replaces or drops a shot. A replacement needs all three fields, and `"subjects": []` empties those |

Planning, replacing and dropping a shot take `?based_on=N`, as an edit does. It's checked before the shot or its objects are looked for.

Once a token's replacement has been answered, nothing more is saved under the old one, through any copy of the server. A write that began earlier is either saved before that answer, or gets 401. The replacement waits only for writes that are already being saved.

The lists of accounts, sets and edits come in pages, of 100 or a smaller `?limit=N`: pass one's `next` as `?after=`. A write that's sent again within a day with the same `idempotency-key` header isn't done twice, except that each request for a token makes a new one. `GET /healthz` needs no token.

On every route but that one, a query name that the route doesn't take gets 400, with the code `unknown_name` and that name as its `field`, as an unknown field in a body does. Nothing is saved.

## Edits
An object is a `group`, `scenery`, a `light` or a `camera`, and any of them can hold others. Object 0 is the stage. A pose is `{x, y, z, turns}`, relative to the parent, and a field that's left out is 0. Lengths are in millimeters, z is up, and `turns` is 0 to 3 quarter turns about z, counterclockwise from above.

| `op` | Fields (`?` is optional) | What it does |
|-|-|-|
| `add` | `name`, `kind`, `parent?`, `at?` | Adds an object, on the stage unless it has a parent |
| `rename` | `object`, `name` | Gives it a new name |
| `move` | `object`, `to`, `prop_moved?` | Gives it a new pose, and carries what's inside. A locked object needs `"prop_moved": true` |
| `reparent` | `objects`, `parent` | Changes their parent, and leaves them where they stand |
| `dissolve` | `object` | Removes a group, and hands its children to its parent |
| `duplicate` | `object`, `parent?`, `at?` | Copies it with all that's inside, by default under the same parent and at the same place on the stage |
| `delete` | `object` | Removes it with all that's inside |
| `prune` | `object` | Removes the empty groups inside it, at any depth, apart from marks that are in use. It stays itself, and may be of any kind, or 0 for the whole stage |
| `aim`, `clear_aim` | `object`, and to aim, `target`, `offset?` | Aims a light or a camera at a target, or at `{x, y, z}` from it |
| `lock`, `unlock` | `object`, and to lock, `prop` | Locks it to the named real prop. If it's locked to another, that gets 409 `locked` until it's unlocked. Props' names are compared exactly |

A group is empty if it has no scenery, light or camera anywhere inside it. A prune keeps one that's locked, or that any light or camera in the set aims at, and the groups that hold it. It removes the other empty groups, even those inside a kept one, so it changes no aim and no lock refuses it. Being a shot's subject doesn't keep a group, and the shot drops it, as after a delete. A prune that finds none is still saved, and no other edit clears them out.

A lock holds an object's position and facing, and the spot on the stage that it aims at. A move that would shift that spot gets 409 `locked`, naming the light or camera, even if it's a `prop_moved` move of something else. Only an `aim`, a `clear_aim` or a `prop_moved` move of that very object may shift it. Its target can still be regrouped, dissolved, deleted or turned about the spot. A locked object can't be deleted or dissolved, even by name, until it's unlocked, which anyone in the crew may do.

A report has:
- `based_on`, the revision before the edit, and `created` and `copies`, the ids of what it made.
- `changes`, which lists the objects that were `added`, `removed`, `regrouped`, `moved` on the stage or `reaimed`.
- `shots`, with each affected shot's `id`, its `cause_count`, and its first ten `causes`. A cause is an object that `entered` or `left` the shot, or was `moved` or `reaimed`.

Objects have no size and cameras no lens, so the service goes by names, nesting and aims, and not by what is in frame. A shot covers its camera, its subjects, its camera's target, and all that's inside those. It's affected through what it names, the scenery and lights that it covers, and any light that's aimed at a covered object or at something that holds one. A light with no aim counts as one that's aimed at the stage, wherever it's nested, so aim it to narrow its shots.

When a shot's subject is dissolved, its children become subjects, and one that's deleted or pruned is dropped. An object that a `reparent` lists becomes a subject of a shot if it was inside one of that shot's subjects, and its new parent is neither one of them nor inside one. The old subjects stay. If that would give the set's shots over 200,000 subjects in all, the reparent gets 409 `set_full`.

A malformed request gets 400. One that the set can't take gets 409, with a `code`: `no_such_object`, `locked`, `inside_itself`, `not_a_group`, `not_a_camera`, `cannot_aim`, `aims_at_itself`, `stage_is_fixed`, `out_of_reach`, `set_full` or `stale`.

## Batches
Edits and previews also take `{"op": "batch", "edits": [...]}`, with 1 to 100 steps. A step is any edit above. The steps run in order, each with every rule, limit and repair that it would have alone, and either all are saved or none is. This groups a selection, and moves nothing:

    call /sets/1/edits '{"op": "batch", "edits": [
      {"op": "add", "name": "corner", "kind": "group", "at": {"x": 500}, "as": "corner"},
      {"op": "reparent", "objects": [2, 3], "parent": "corner"}]}'

An `add` or a `duplicate` may have a label, such as `"as": "rig"`. It follows the rule for names, is compared exactly, and lasts for that batch alone. In place of an object's id, a later step may give:
- `"rig"`, for what that step created, which for a duplicate is the outermost copy.
- `{"copy_of": 3, "in": "rig"}`, for that duplicate's copy of 3. `copy_of` is an id or a label.

A refusal's `field` begins with the step's place, counted from 0, such as `edits[2]`. A refused batch uses up no ids. These are checked in order:
1. A malformed batch gets 400. That includes one that defines a label twice, uses one that no earlier step defined, has `as` on another kind of step, or has `in` name an `add`. For too few or too many steps, the `field` is `edits`. Outside a batch, labels get 400.
2. `based_on` is checked, once.
3. The first step that the set can't take gets the 409 that it would get alone, even if a later one would put things back. A copy that was never made, or an object that has gone, gets `no_such_object`. A batch may create 20,000 objects, counting those that it removes again, and the step that passes that gets `set_full`.

There's one report, whose `changes` and `shots` compare the set before the batch with the set after it. Its `steps` has each step's `created` and `copies`, and the batch itself has no `created` and empty `copies`. A saved batch is one revision, even if it changes nothing, and one entry in the history, with its steps and their labels. An idempotency key covers all of it.

## Limits
- When a target is dissolved or deleted, its aims keep their spot and pass to the nearest surviving object that held it, and that never refuses the edit. Until they're aimed again, they don't follow its former children, and may count for more shots. The report's `reaimed` says which those are.
- A reparent only keeps what was inside a shot's subjects. An object that was inside just its camera, or its camera's target, doesn't become a subject when it's taken out, so the shot no longer covers it. To keep it, name the target as a subject too.
- A light that aims at a group stops counting for a subject that's reparented out of that group, even though it still points at the same spot.
- A shot whose camera is deleted no longer covers that camera's target.
- Several objects may be locked to one prop, but `prop_moved` moves only the named object and its contents, so the others stay behind until they're moved too. Nested objects that are locked to one prop can't each have a `prop_moved` move, because the inner one's lock refuses the outer one's move. A batch can unlock the inner one, move the outer and lock the inner one again.
- In the history, `made_at` can run backward when edits wait for each other. The revisions give the order.
- The number of sets and the history have no quota. One move of a full set adds a report of about 450 KB.
- A batch that creates most of its 20,000 objects and affects most shots can have a report of over 1 MiB, which isn't kept for its idempotency key. A repeat then does nothing and gets 409 `already_done`, and the report is in the history.
- A body may have 256 KiB, even a batch's. A batch of 100 steps on a full set is tested to take under ten seconds, and the set's other changes wait for it.
- One very busy set can hold up the others.

## What's proved, and what's tested
The proofs cover working out an edit or a batch, and its report, for a set that's in memory. They apply alike to an edit that's previewed, saved or a step of a batch. Reading the request, loading the set, writing the changes and sending the reply are only tested, except as said under "Saving and loading lose nothing". It's also only tested that no request overflows a number or runs out of time.

Much of that testing compares generated edits and batches, in generated sets, with a separate, plain model, both in memory and through the routes and the SQL.

### An edit does what it says, or is refused
- **Proved.** An edit does what the table under Edits says, and nothing else.
- **Proved.** It's refused if it names a missing object, edits the stage itself, dissolves or aims the wrong kind, aims an object at itself, puts one inside itself or out of reach, breaks a lock, or locks an object that's locked to another prop. It then changes nothing. Any other edit can be made, unless `based_on` or a quota stops it.
- **Proved.** Every object's parents lead to the stage, and no object's id is used twice.
- **Only tested.** A request is read as the edit that it asks for, and a refusal has the right code and names the right object. The claims take the direction of a quarter turn and the size of the reach from the code, so only the tests check those.

### Regrouping moves nothing
- **Proved.** A `move` carries just what's inside the object. No other edit changes where an existing object stands or faces, and nor does a batch that has no `move`.

### Locks hold
- **Proved.** No edit removes a locked object, or moves it unless it's a `move` of that very object with `prop_moved`. It keeps its prop until it's unlocked.
- **Proved.** No edit shifts the spot that a locked light or camera aims at, unless it's an `aim`, a `clear_aim` or a `prop_moved` move of that very object.
- **Proved.** Across a batch, an object that was locked keeps its prop and its place, unless a step gives its id in an `unlock` or a `prop_moved` move. It keeps the spot that it aims at too, unless a step gives its id in one of those, an `aim` or a `clear_aim`.

### A duplicate's links follow its copies
- **Proved.** Each object has its own copy, and the copies are nested and arranged like the originals. Internal aims point to the copies, external ones keep their targets, and no original changes.
- **Only tested.** A report's `copies` lists the right ids.

### Aims keep their spots
- **Proved.** No aim names an object that's gone. An aim changes only by `aim` or `clear_aim`, or when its target is removed. It then passes to the nearest surviving object that held the target, and points at the same spot on the stage.
- **Proved.** An existing object becomes its own target only by losing a target that was inside it.

### A prune removes only empty groups
- **Proved.** A prune never removes any scenery, light or camera, and leaves every remaining object exactly as it was, including its aim. No lock refuses it. Straight after one, the same prune removes nothing more.

### Shots keep their subjects
- **Proved.** After an edit, a shot keeps all that's left of what it named, and names nothing that's gone. It gains just a dissolved subject's children, and what a reparent takes out of its subjects.
- **Proved.** Whatever was a shot's subject, or inside one, is still one or inside one after an edit, unless it was removed.
- **Only tested.** A shot's replacement is refused if it leaves out a field.

### A report tells of every affected shot
- **Proved.** A report's `changes` list every object that they should, and no other. For a batch, its `changes` and `shots` compare the set before it with the set after it.
- **Proved.** Its `shots` have every affected shot, and no other, where "affected" goes by names, nesting and aims, as under Edits. Each listed cause is true, and if `cause_count` is ten or less, none is missing. A light with no aim counts for every shot that has a camera or a subject.
- **Only tested.** A preview gets the same reply as its edit. The tests also check `cause_count`, the order of a report's lists, the replies' JSON and the history.

### A batch does what its steps would
- **Proved.** A batch that succeeds does just what its steps would do one at a time, in order, with the same repairs to aims and shots. A label stands for what an earlier step with that label created, and the report's `steps` has each step's `created`.
- **Only tested.** A good batch does succeed, and gives out the right ids. A bad one is refused at the right step, with the code that the step would get alone. Examples cover a batch's form, and its limit of 20,000 new objects.

### Changes take turns
- **Proved.** An edit or a batch with a stale `based_on` is always refused.
- **Only tested.** A current `based_on` passes, and a stale one refuses a change to the plan.
- **Only tested.** Changes to a set take turns, and a preview or a read sees just one revision while edits and batches arrive. That's tried both in simulation and through two real servers.

### Saving and loading lose nothing
- **Proved.** What any route hands over to be saved is just what its edit or batch makes of the old set, keeps the rules above on locks, aims and shots, and has a report with the true `changes` and `shots`. A change to the plan alters no object, and gives no shot an object that's missing. This covers a route that's added later, since the build lets only src/store.stet write a set's rows.
- **Proved.** A set's stored form is never refused when it's loaded, and every object then stands where it did. An object or a shot loses nothing on its way into a row's record and back.
- **Checked at run time.** Before each commit, every object and shot that was written is read back and compared, and the set has to be at the revision that was loaded. Otherwise the request fails, and nothing is saved. That wouldn't notice a change that was never written, or a row that wasn't deleted.
- **Checked at run time.** Foreign keys keep each parent, target and shot's camera in existence, and each load checks that the objects make a scene.
- **Only tested.** Every change reaches the database, and an edit or a batch is saved whole or not at all under simulated faults. No proof covers the SQL, the migrations, or another program that writes to the database.

### Only the crew gets in
- **Only tested.** Each role may do just what the table of routes says, and the list of accounts shows each one once. An account has just one working token, which is never stored or logged.
- **Only tested.** Nothing is saved under a token after its replacement has been answered. One test finds the routes by itself, and replaces the token at each point in a write. A script does it through two real servers, and requires an answer within ten seconds while the account keeps busy.

### No part of a query is ignored
- **Only tested.** No route but `/healthz` ignores a name in its query. The test finds the routes by itself.

### A full set still works
- **Only tested.** The quotas are enforced, and a full set fits in a request's limits. Scripts require its slowest edits, and batches of 100 steps, to take under ten seconds each. A script also counts what Postgres reads for a large edit, in databases with different statistics.
