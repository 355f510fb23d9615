// Finds which shots depend on each object, and which have it among or inside their subjects.
import ./scene { Scene, is_on_stage, is_within_parent, stage }
import ./shots { Shot, Shots }

part depending

// Shots are traced a bundle at a time, so that a full set takes few passes over its objects. A mask
// has a bit for each of a bundle's shots.
pub const bundle_size = 64
pub type Mask = u64

// Returns the shots' ids, in order, in bundles.
pub fn bundles_of(shots: Shots) -> List<List<Int>> {
  claim every bundle in result { bundle.size <= bundle_size }
  claim every id, _ in shots {
    any bundle in result { bundle.has(id) }
  }

  ids = shots.keys()
  var bundles = List<List<Int>>(), start = 0
  while start < ids.size {
    end = min(start + bundle_size, ids.size)
    bundles.push(ids[start..end])
    start = end
  }

  bundles
}

pub fn planned(shots: Shots, ids: [Int]) -> List<Shot> {
  claim result.size == ids.size
  claim every at, id in ids { shots.has(id) and identical(result[at], shots[id]) }

  ids.map(id => shots[id])
}

pub fn has_shot(mask: Mask, at: Int) -> Bool {
  claim result == has_bit(mask, at)

  (mask & (u64(1) << at)) != 0
}

fn with_shot(mask: Mask, at: Int) -> Mask {
  claim every other in 0..64 {
    has_bit(result, other) == (has_bit(mask, other) or other == at)
  }

  mask | (u64(1) << at)
}

fn either(a: Mask, b: Mask) -> Mask {
  claim every at in 0..64 { has_bit(result, at) == (has_bit(a, at) or has_bit(b, at)) }

  a | b
}

// Numbers the objects on both sides of an edit, so that a list can have a mask for each.
pub type Slots { pub readonly ids: List<Int>, pub readonly of: Map<Int, Int> }
  claim every id, slot in @of { 0 <= slot < @ids.size and @ids[slot] == id }
  claim every slot, id in @ids { @of.get(id) == slot }

pub fn Slots.numbering(ids: [Int]) -> Slots {
  claim every id in ids { result.of.has(id) }

  var slots = Slots { ids: [], of: Map() }
  for id in ids { slots.add(id) }
  slots
}

fn Slots.add(edit self, id: Int) {
  if @of.has(id) { return }
  @of[id] = @ids.size
  @ids.push(id)
}

// A scene's links, between slots. Every bundle visits every object, and this lets it do that
// without looking each one up.
pub type Layout {
  pub readonly scene: read Scene,
  pub readonly slots: read Slots,
  order: List<Int>,           // the ids, with each after its parent's
  top_down: List<Link>,       // from each of those to its parent
  presences: List<Presence>,  // for each slot
}
  claim every id: Int { @order.has(id) == @scene.objects.has(id) }
  claim every id, _ in @scene.objects { @slots.of.has(id) }
  claim every at, id in @order {
    @scene.objects.get(id) is some(object)
      and (id == stage or @order[..at].has(object.parent))
      and @top_down.get(at) is some(link)
      and @slots.of.get(id) == link.from
      and @slots.of.get(object.parent) == link.to
  }
  claim @top_down.size == @order.size and @presences.size == @slots.ids.size
  claim every slot, id in @slots.ids {
    @presences.get(slot) is some(presence) and presence.is_of(@scene, @slots, id)
  }

data Link { from: Int, to: Int }

// How an object can appear in a picture.
data Presence {
  shows: Bool = false,  // Groups and cameras don't show in a picture.
  lights: Int? = none,  // the slot of a light's target, or of the stage if it has no aim
}

spec fn Presence.is_of(self, scene: Scene, slots: Slots, id: Int) -> Bool {
  object = scene.objects.get(id) else return self == Presence {}
  @shows == (object.kind is :scenery | :light)
    and @lights
      == if object.kind == :light { slots.of.get(object.aim?.target else stage) } else { none }
}

fn Presence.of(scene: Scene, slots: Slots, id: Int) -> Presence {
  claim result.is_of(scene, slots, id)

  object = scene.objects.get(id) else return Presence {}
  Presence {
    shows: object.kind is :scenery | :light,
    lights: if object.kind == :light { slots.of[object.aim?.target else stage] } else { none },
  }
}

pub fn Layout.of(scene: Scene, slots: Slots) -> Layout {
  proved require every id, _ in scene.objects { slots.of.has(id) }
  claim identical(result.scene, scene) and identical(result.slots, slots)

  order = scene.top_down()
  top_down = order.map(id => Link { from: slots.of[id], to: slots.of[scene.objects[id].parent] })
  Layout {
    scene,
    slots,
    order,
    top_down,
    presences: slots.ids.map(id => Presence.of(scene, slots, id)),
  }
}

// Returns, for each slot, which of these shots depend on that object.
pub fn Layout.dependents(self, bundle: [Shot]) -> List<Mask> {
  proved require bundle.size <= bundle_size
  claim result.size == @slots.ids.size
  claim every at, shot in bundle { @slots.traces(result, at, @scene, shot) }

  named = @naming(bundle)
  covered = @covering(bundle, named)
  holding = @holding(bundle, covered)
  depends = List.filled_by(named.size, slot => {
    presence = @presences[slot]
    own = if presence.shows { covered[slot] } else { named[slot] }
    if presence.lights is some(target) { either(own, holding[target]) } else { own }
  })

  depends
}

// True if bit `at` is set for just the objects that this shot depends on.
pub spec fn Slots.traces(self, masks: [Mask], at: Int, scene: Scene, shot: Shot) -> Bool {
  opaque

  every id: Int { @marks(masks, id, at) == depends_on(scene, shot, id) }
}

// True if the mask for this object has the bundle's shot `at`.
pub spec fn Slots.marks(self, masks: [Mask], id: Int, at: Int) -> Bool {
  @of.get(id) is some(slot) and masks.get(slot) is some(mask) and has_bit(mask, at)
}

fn Slots.mark(self, edit masks: List<Mask>, id: Int, at: Int) {
  claim masks.size == (old masks).size
  claim every other: Int, shot: Int {
    @marks(masks, other, shot) == (@marks(old masks, other, shot) or (other == id and shot == at))
  }

  slot = @of[id]
  masks[slot] = with_shot(masks[slot], at)
}

// Marks each shot's subjects.
fn Layout.subjects(self, bundle: [Shot]) -> List<Mask> {
  proved require bundle.size <= bundle_size
  claim result.size == @slots.ids.size
  claim every at, shot in bundle {
    every id: Int { @slots.marks(result, id, at) == shot.subjects.has(id) }
  }

  var masks = List<Mask>.filled(@slots.ids.size, 0)
  for at, shot in bundle {
    invariant every other, earlier in bundle {
      every id: Int {
        @slots.marks(masks, id, other) == (other < at and earlier.subjects.has(id))
      }
    }

    spec was = masks
    for id in shot.subjects {
      invariant every object: Int, other: Int {
        @slots.marks(masks, object, other)
          == (@slots.marks(was, object, other)
            or (other == at and shot.subjects.has(object) and not _rest.has(object)))
      }

      @slots.mark(edit masks, id, at)
    }
  }

  masks
}

// Marks what each shot names.
fn Layout.naming(self, bundle: [Shot]) -> List<Mask> {
  proved require bundle.size <= bundle_size
  claim result.size == @slots.ids.size
  claim every at, shot in bundle {
    every id: Int { @slots.marks(result, id, at) == names(shot, id) }
  }

  var named = @subjects(bundle)
  for at, shot in bundle {
    invariant every other, earlier in bundle {
      every id: Int {
        @slots.marks(named, id, other)
          == (earlier.subjects.has(id) or (other < at and earlier.camera == id))
      }
    }

    if shot.camera is some(camera) { @slots.mark(edit named, camera, at) }
  }

  named
}

// Adds the shots of slot `from` to those of slot `to`.
fn Slots.spread(self, edit masks: List<Mask>, from: Int, to: Int) {
  proved require masks.size == @ids.size
  claim masks.size == (old masks).size
  claim every id: Int, at: Int {
    @marks(masks, id, at)
      == (@marks(old masks, id, at) or (id == @ids[to] and @marks(old masks, @ids[from], at)))
  }

  masks[to] = either(masks[to], masks[from])
}

// True if this object, or one that holds it, is marked for the bundle's shot `at`.
spec fn Layout.is_under_mark(self, masks: [Mask], id: Int, at: Int) -> Bool {
  decreases @scene.objects.get(id)?.rank else 0

  object = @scene.objects.get(id) else return false
  @slots.marks(masks, id, at) or (id != stage and @is_under_mark(masks, object.parent, at))
}

// Passes each object's marks on to all that's inside it.
fn Layout.spread_inward(self, edit masks: List<Mask>) {
  proved require masks.size == @slots.ids.size
  claim masks.size == @slots.ids.size
  claim every at: Int {
    every id, _ in @scene.objects {
      @slots.marks(masks, id, at) == @is_under_mark(old masks, id, at)
    }
  }

  for done, link in @top_down {
    invariant every at: Int {
      every id, _ in @scene.objects {
        @slots.marks(masks, id, at)
          == if @order[..done].has(id) {
            @is_under_mark(old masks, id, at)
          } else {
            @slots.marks(old masks, id, at)
          }
      }
    }

    @slots.spread(edit masks, from: link.to, to: link.from)
  }
}

// Marks what each shot covers.
fn Layout.covering(self, bundle: [Shot], named: List<Mask>) -> List<Mask> {
  proved require named.size == @slots.ids.size
  proved require every at, shot in bundle {
    every id: Int { @slots.marks(named, id, at) == names(shot, id) }
  }

  claim result.size == @slots.ids.size
  claim every at, shot in bundle {
    every id, _ in @scene.objects { @slots.marks(result, id, at) == covers(@scene, shot, id) }
  }

  var covered = copy named
  for at, shot in bundle {
    invariant every other, earlier in bundle {
      every id: Int {
        @slots.marks(covered, id, other)
          == (names(earlier, id) or (other < at and looks_at(@scene, earlier, id)))
      }
    }

    if shot.camera is some(camera) and @scene.objects[camera].aim is some(aim) {
      @slots.mark(edit covered, aim.target, at)
    }
  }

  spec roots = covered
  @spread_inward(edit covered)
  prove every at, shot in bundle {
    every id: Int { @is_under_mark(roots, id, at) == covers(@scene, shot, id) }
  } by {
    covered_is_under_mark(self, roots, at, shot, id)
  }

  covered
}

proof fn covered_is_under_mark(layout: Layout, roots: [Mask], at: Int, shot: Shot, id: Int) {
  require every other: Int {
    layout.slots.marks(roots, other, at)
      == (names(shot, other) or looks_at(layout.scene, shot, other))
  }

  decreases layout.scene.objects.get(id)?.rank else 0
  claim layout.is_under_mark(roots, id, at) == covers(layout.scene, shot, id)

  if layout.scene.objects.get(id) is some(object) and id != stage {
    covered_is_under_mark(layout, roots, at, shot, object.parent)
  }
}

// Marks each shot's subjects, and all that's inside them.
pub fn Layout.featuring(self, bundle: [Shot]) -> List<Mask> {
  proved require bundle.size <= bundle_size
  claim result.size == @slots.ids.size
  claim every at, shot in bundle {
    every id, _ in @scene.objects { @slots.marks(result, id, at) == shot.features(@scene, id) }
  }

  var featured = @subjects(bundle)
  spec roots = featured
  @spread_inward(edit featured)
  prove every at, shot in bundle {
    every id: Int { @is_under_mark(roots, id, at) == shot.features(@scene, id) }
  } by {
    featured_is_under_mark(self, roots, at, shot, id)
  }

  featured
}

proof fn featured_is_under_mark(layout: Layout, roots: [Mask], at: Int, shot: Shot, id: Int) {
  require every other: Int {
    layout.slots.marks(roots, other, at) == shot.subjects.has(other)
  }

  decreases layout.scene.objects.get(id)?.rank else 0
  claim layout.is_under_mark(roots, id, at) == shot.features(layout.scene, id)

  if layout.scene.objects.get(id) is some(object) and id != stage {
    featured_is_under_mark(layout, roots, at, shot, object.parent)
  }
}

// Marks what holds anything covered, by passing the marks from children to parents.
fn Layout.holding(self, bundle: [Shot], covered: List<Mask>) -> List<Mask> {
  proved require covered.size == @slots.ids.size
  proved require every at, shot in bundle {
    every id, _ in @scene.objects { @slots.marks(covered, id, at) == covers(@scene, shot, id) }
  }

  claim result.size == @slots.ids.size
  claim every at, shot in bundle {
    every id, _ in @scene.objects {
      @slots.marks(result, id, at) == holds_covered(@scene, shot, id)
    }
  }

  var holding = copy covered
  for left, link in reverse @top_down {
    invariant holding.size == @slots.ids.size
    invariant every at, shot in bundle {
      every id, _ in @scene.objects {
        (not covers(@scene, shot, id) or @slots.marks(holding, id, at))
          and (not @slots.marks(holding, id, at) or holds_covered(@scene, shot, id))
      }
    }

    // An object's marks are final once it has been visited, since its children came before it.
    invariant every at in 0..bundle.size {
      every id, object in @scene.objects {
        if not @order[..left].has(id) and @slots.marks(holding, id, at) {
          @slots.marks(holding, object.parent, at)
        }
      }
    }

    spec child = @order[left]
    prove @slots.ids[link.from] == child and @slots.ids[link.to] == @scene.objects[child].parent
    prove child == stage or @order[..left].has(@scene.objects[child].parent)
    prove every _, shot in bundle {
      if holds_covered(@scene, shot, child) {
        holds_covered(@scene, shot, @scene.objects[child].parent)
      }
    } by {
      parent_holds_covered(@scene, shot, child)
    }

    @slots.spread(edit holding, link.from, link.to)
  }

  prove every at, shot in bundle {
    every id, _ in @scene.objects {
      if holds_covered(@scene, shot, id) { @slots.marks(holding, id, at) }
    }
  } by {
    marks_all_holders(@scene, @slots, holding, shot, at)
  }

  holding
}

proof fn parent_holds_covered(scene: Scene, shot: Shot, id: Int) {
  require scene.objects.has(id)
  claim if holds_covered(scene, shot, id) { holds_covered(scene, shot, scene.objects[id].parent) }

  if id != stage {
    prove every inner, _ in scene.objects {
      if scene.is_within(inner, [id]) { scene.is_within(inner, [scene.objects[id].parent]) }
    } by {
      is_within_parent(scene, inner, id)
    }
  }
}

spec fn Slots.passes_outward(self, scene: Scene, masks: [Mask], at: Int) -> Bool {
  every id, object in scene.objects {
    if @marks(masks, id, at) { @marks(masks, object.parent, at) }
  }
}

proof fn marks_all_holders(scene: Scene, slots: Slots, masks: [Mask], shot: Shot, at: Int) {
  require slots.passes_outward(scene, masks, at)
  require every id, _ in scene.objects {
    if covers(scene, shot, id) { slots.marks(masks, id, at) }
  }

  claim every id, _ in scene.objects {
    if holds_covered(scene, shot, id) { slots.marks(masks, id, at) }
  }

  prove every inner: Int, outer: Int {
    if slots.marks(masks, inner, at) and scene.is_within(inner, [outer]) {
      slots.marks(masks, outer, at)
    }
  } by {
    marks_holder(scene, slots, masks, at, inner, outer)
  }
}

proof fn marks_holder(scene: Scene, slots: Slots, masks: [Mask], at: Int, inner: Int, outer: Int) {
  require slots.passes_outward(scene, masks, at)
  decreases scene.objects.get(inner)?.rank else 0
  claim if slots.marks(masks, inner, at) and scene.is_within(inner, [outer]) {
    slots.marks(masks, outer, at)
  }

  if scene.objects.get(inner) is some(object) and inner != stage {
    marks_holder(scene, slots, masks, at, object.parent, outer)
  }
}
