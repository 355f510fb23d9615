// Planned shots, and the objects that they name.
import ./scene { Scene, stage }

pub data Shot {
  name: Text,
  camera: Int?,  // It's none once the camera has been deleted.
  subjects: Set<Int>,
}

pub type Shots = Map<Int, Shot>

pub spec fn Shot.fits(self, scene: Scene) -> Bool {
  (if @camera is some(camera) { scene.objects.has(camera) } else { true })
    and every id in @subjects { scene.objects.has(id) }
}

// True if an object is one of this shot's subjects, or is inside one.
pub spec fn Shot.features(self, scene: Scene, id: Int) -> Bool {
  decreases scene.objects.get(id)?.rank else 0

  object = scene.objects.get(id) else return false
  @subjects.has(id) or (id != stage and @features(scene, object.parent))
}
