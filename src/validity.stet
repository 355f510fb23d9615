// Which edits a set can take. `apply` is proved to make these, and to refuse all others.
part of edits

pub spec fn Edit.is_valid(self, scene: Scene) -> Bool {
  match self {
    :add(it) => scene.can_add(it.parent, it.at)
    :rename(it) => scene.can_edit(it.object)
    :move(it) => scene.can_move(it.object, it.to, it.prop_moved)
    :reparent(it) => scene.can_reparent(it.objects, it.parent)
    :duplicate(it) => scene.can_duplicate(it.object, it.parent, it.at)
    :dissolve(it) => scene.can_dissolve(it.object)
    :delete(it) => scene.can_delete(it.object)
    :prune(it) => scene.objects.has(it.object)
    :aim(it) => scene.can_aim(it.object) and scene.objects.has(it.target) and it.target != it.object
    :clear_aim(it) => scene.can_aim(it.object)
    :lock(it) => scene.can_lock(it.object, it.prop)
    :unlock(it) => scene.can_edit(it.object)
  }
}
