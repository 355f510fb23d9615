// The routes that edit a set, or say what an edit would do.
import json { Json }
import server/db { Tx }
import server/http { SignedIn }
import server/verbs { Verbs }
import ./access
import ./changes { Changes }
import ./edits { Edit }
import ./impact { AffectedShot, Side }
import ./refusals
import ./shots
import ./store { Contents }

pub fn add_routes(edit router: http.Router<Text>) {
  router.change("POST /sets/:id/edits", make_edit)
  router.query("POST /sets/:id/previews", preview_edit)
}

data Copied { original: Int, id: Int }

data Report is Json {
  created: Int?,
  copies: List<Copied>,
  changes: Changes,
  shots: List<AffectedShot>,
}

fn make_edit(member: SignedIn<Text>, edit tx: Tx, id: Int, change: Edit) -> Report {
  set = access.lock_set(edit tx, member, id)
  before = store.load(edit tx, set.visible)
  (after, report) = work_out(before, change)
  store.save(edit tx, set, before, after)
  report
}

fn preview_edit(member: SignedIn<Text>, edit tx: Tx, id: Int, change: Edit) -> Report {
  (_, report) = work_out(store.load(edit tx, access.find_set(edit tx, member, id)), change)
  report
}

// Every decision about an edit is made here, so a preview can't differ from the real thing.
fn work_out(before: Contents, change: Edit) -> (Contents, Report) {
  var scene = copy before.scene
  created = edits.apply(edit scene, change) catch refusal { fail refusals.explain(refusal) }
  after = Contents {
    shots: shots.repaired(before.shots, before.scene, scene),
    scene,
    next_shot_id: before.next_shot_id,
  }

  after.check_quotas()
  changed = changes.between(before.scene, after.scene)
  report = Report {
    created: created.id,
    copies: created.copies.map((original, id) => Copied { original, id }),
    shots: impact.affected_shots(side(before), side(after), changed),
    changes: changed,
  }

  (after, report)
}

fn side(contents: Contents) -> Side { Side { scene: contents.scene, shots: contents.shots } }
