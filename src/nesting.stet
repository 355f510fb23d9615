// Finds what is inside an object.
part of scene

// True if `id` is one of `roots`, or is inside one at any depth.
pub spec fn Scene.is_within(self, id: Int, roots: [Int]) -> Bool {
  decreases @objects.get(id)?.rank else 0

  object = @objects.get(id) else return false
  roots.has(id) or (id != stage and @is_within(object.parent, roots))
}

// Returns every id, with each object's after its parent's.
pub fn Scene.top_down(self) -> List<Int> {
  claim every id: Int { result.has(id) == @objects.has(id) }
  claim every at, id in result { id == stage or result[..at].has(@objects[id].parent) }

  order = @objects.keys().sorted_by(id => @objects[id].rank)
  prove every id: Int { order.has(id) == @objects.has(id) }
  prove every at, id in order { id == stage or order[..at].has(@objects[id].parent) }

  order
}

// Brings each rank down to its object's depth, as loading a scene does. An edit can double a rank,
// so a long run of them would overflow without this.
pub fn Scene.lower_ranks(edit self) {
  claim @is_reranking_of(old self)

  var depths = Map<Int, Size>()
  order = @top_down()
  for at, id in order {
    invariant every other, depth in depths { depth == @depth_of(other) }
    invariant every done in order[..at] { depths.has(done) }

    depths[id] = if id == stage { 0 } else { depths[@objects[id].parent] + 1 }
  }

  prove every id, object in @objects {
    depths.has(id) and (id == stage or depths[object.parent] < depths[id])
  }

  set_ranks(edit @objects, depths)
}

fn set_ranks(edit objects: Map<Int, Object>, ranks: Map<Int, Size>) {
  claim every id: Int { objects.has(id) == (old objects).has(id) }
  claim every id, was in old objects { objects[id] == Object { ..was, rank: ranks[id] } }

  for id, edit object in objects { object.rank = ranks[id] }
}

spec fn Scene.depth_of(self, id: Int) -> Int {
  decreases @objects.get(id)?.rank else 0

  object = @objects.get(id) else return 0
  if id == stage { 0 } else { @depth_of(object.parent) + 1 }
}

// True if this differs from `before` only in its ranks, which are never saved or shown.
pub spec fn Scene.is_reranking_of(self, before: Scene) -> Bool {
  @next_id == before.next_id
    and (every id, _ in @objects { before.objects.has(id) })
    and every id, was in before.objects {
      @objects.get(id) is some(now) and now == Object { ..was, rank: now.rank }
    }
}

// Returns `roots` and all that's inside them.
fn Scene.within(self, roots: [Int]) -> Set<Int> {
  claim every id: Int { result.has(id) == @is_within(id, roots) }

  (named, order) = (Set.of(roots), @top_down())
  var found = Set<Int>()
  for at, id in order {
    // Nothing is found wrongly, and nothing so far has been missed.
    invariant every other in found { @is_within(other, roots) }
    invariant every done in order[..at] { found.has(done) or not @is_within(done, roots) }

    parent = @objects[id].parent
    prove id == stage or order[..at].has(parent)
    if named.has(id) or (id != stage and found.has(parent)) { found.add(id) }
  }

  found
}

proof fn parent_is_outside(scene: Scene, id: Int) {
  require scene.objects.has(id) and id != stage
  claim not scene.is_within(scene.objects[id].parent, [id])

  rank_rises_inward(scene, scene.objects[id].parent, id)
}

proof fn rank_rises_inward(scene: Scene, inner: Int, outer: Int) {
  require scene.objects.has(inner) and scene.objects.has(outer)
  decreases scene.objects[inner].rank
  claim if scene.is_within(inner, [outer]) {
    scene.objects[outer].rank <= scene.objects[inner].rank
  }

  if inner != stage { rank_rises_inward(scene, scene.objects[inner].parent, outer) }
}

pub proof fn is_on_stage(scene: Scene, id: Int) {
  require scene.objects.has(id)
  decreases scene.objects[id].rank
  claim scene.is_within(id, [stage])

  if id != stage { is_on_stage(scene, scene.objects[id].parent) }
}

pub proof fn is_within_parent(scene: Scene, inner: Int, outer: Int) {
  require scene.objects.has(outer) and outer != stage
  decreases scene.objects.get(inner)?.rank else 0
  claim if scene.is_within(inner, [outer]) { scene.is_within(inner, [scene.objects[outer].parent]) }

  if scene.objects.get(inner) is some(object) and inner != stage {
    is_within_parent(scene, object.parent, outer)
  }
}
