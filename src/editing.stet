// The route that edits a set.
import json { Json }
import server/db { Tx }
import server/http { SignedIn }
import server/verbs { Verbs }
import ./access
import ./edits { Edit }
import ./refusals
import ./shots
import ./store

pub fn add_routes(edit router: http.Router<Text>) {
  router.change("POST /sets/:id/edits", make_edit)
}

data Copied { original: Int, id: Int }
data Outcome is Json { created: Int?, copies: List<Copied> }

fn make_edit(member: SignedIn<Text>, edit tx: Tx, id: Int, change: Edit) -> Outcome {
  set = access.lock_set(edit tx, member, id)
  before = store.load(edit tx, set.visible)
  var after = copy before
  created = edits.apply(edit after.scene, change) catch refusal { fail refusals.explain(refusal) }
  after.shots = shots.repaired(before.shots, before.scene, after.scene)
  store.save(edit tx, set, before, after)
  Outcome {
    created: created.id,
    copies: created.copies.map((original, new) => Copied { original, id: new }),
  }
}
