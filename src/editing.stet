// The route that edits a set.
import error
import json { Json }
import server/db { Tx }
import server/http { SignedIn }
import server/verbs { Verbs }
import ./access
import ./edits { Edit }
import ./scene { Refusal }
import ./store

pub fn add_routes(edit router: http.Router<Text>) {
  router.change("POST /sets/:id/edits", make_edit)
}

data Copied { original: Int, id: Int }
data Outcome is Json { created: Int?, copies: List<Copied> }

fn make_edit(member: SignedIn<Text>, edit tx: Tx, id: Int, change: Edit) -> Outcome {
  set = access.lock_set(edit tx, member, id)
  before = store.load_scene(edit tx, set.visible)
  var after = copy before
  created = edits.apply(edit after, change) catch refusal { fail explain(refusal) }
  if after.objects.size > store.max_objects {
    fail error.conflict("a set can't have over {store.max_objects} objects", code: "set_full")
  }

  store.save_scene(edit tx, set, before, after)
  Outcome {
    created: created.id,
    copies: created.copies.map((original, new) => Copied { original, id: new }),
  }
}

fn explain(refusal: Refusal) -> error.Error {
  match refusal {
    :no_such_object(id) => error.conflict("this set has no object {id}", code: "no_such_object")
    :stage_is_fixed => error.conflict("the stage itself can't be edited", code: "stage_is_fixed")
    :locked(id) => error.conflict("object {id} is locked to a real prop", code: "locked")
    :inside_itself => error.conflict("an object can't go inside itself", code: "inside_itself")
    :cannot_aim => error.conflict("only a light or a camera can aim", code: "cannot_aim")
    :aims_at_itself => error.conflict("an object can't aim at itself", code: "aims_at_itself")
    :not_a_group => error.conflict("only a group can be dissolved", code: "not_a_group")
    :out_of_reach => error.conflict(
      "an object would be over {scene.reach} mm from the stage's origin",
      code: "out_of_reach",
    )
  }
}
