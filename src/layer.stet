// One packaged layer: what it supplies and deletes, and what it needs of the desktop.
import ./paths { PathId, Place }

// A file's text names its exact copy, as a version number or a hash does.
pub type Supply = file(Text) | folder

// What a layer's list says of one path. A folder that only leads to a deletion has a mark with
// neither.
pub data Mark { supply: Supply? = none, is_deleted: Bool = false }

// What has to be at a path: one exact copy, or no file or folder at all.
pub type Wanted = file(Text) | gone

pub data PathNeed { place: Place, wanted: Wanted }

// The end of the lane where a layer has to sit, with only others that have the same pin beyond it.
pub type Pin = top | bottom

pub type Need = path(PathNeed) | pin(Pin)

pub data Layer { name: Text, marks: Map<PathId, Mark> = Map(), needs: List<Need> = [] }

// What a layer makes of a path, if no higher layer has a say.
pub type Effect = file(Str) | folder | hidden

pub fn Wanted.accepts(self, effect: Effect) -> Bool {
  match self {
    :file(needed) => effect is :file(version) and version == needed
    :gone => effect is :hidden
  }
}

pub spec fn Layer.supply(self, id: PathId) -> Supply? { (try @marks.get(id)).supply }

pub spec fn Layer.deletes(self, id: PathId) -> Bool {
  @marks.get(id) is some(mark) and mark.is_deleted
}

// The layer would make just what's needed of the path: it has that copy, or it hides the path.
pub spec fn Layer.grants(self, need: PathNeed) -> Bool {
  match need.wanted {
    :file(needed) => @supply(need.place.id) is some(:file(version)) and version == needed
    :gone => @effect(need.place) is some(:hidden)
  }
}

// The layer would make something else of the path than what's needed.
pub spec fn Layer.spoils(self, need: PathNeed) -> Bool {
  @effect(need.place) is not none and not @grants(need)
}

// Returns none if the layer leaves this path to the layers below it.
pub fn Layer.effect(self, place: Place) -> Effect? {
  // A layer's deletions never hide what it supplies itself.
  claim if @supply(place.id) is some(:file(version)) { result == some(:file(version)) }
  claim if @supply(place.id) is some(:folder) { result is some(:folder) }

  // Otherwise it hides the path if it deletes it, deletes a folder that it lies in, or has a file
  // in place of such a folder.
  claim if @supply(place.id) is none {
    if @deletes(place.id)
        or any id in place.folders { @deletes(id) or @supply(id) is some(:file(_)) } {
      result is some(:hidden)
    } else {
      result is none
    }
  }

  if @marks.get(place.id) is some(mark) {
    if mark.supply is some(:file(version)) { return :file(version) }
    if mark.supply is some(:folder) { return :folder }
    if mark.is_deleted { return :hidden }
  }

  if place.folders.any(id => @hides_contents(id)) { :hidden } else { none }
}

pub fn Layer.is_pinned(self, pin: Pin) -> Bool {
  claim result == @needs.has(:pin(pin))

  @needs.any(need => need == :pin(pin))
}

// A list is refused if it has both.
pub fn Layer.pin(self) -> Pin? {
  claim if result is some(pin) {
    @is_pinned(pin)
  } else {
    not @is_pinned(:top) and not @is_pinned(:bottom)
  }

  Pin.all.first_where(pin => @is_pinned(pin))
}

pub fn Layer.has(self, id: PathId) -> Bool {
  @marks.get(id) is some(mark) and mark.supply is not none
}

pub fn Layer.has_file(self, id: PathId) -> Bool {
  @marks.get(id) is some(mark) and mark.supply is some(:file(_))
}

pub fn Layer.has_folder(self, id: PathId) -> Bool {
  @marks.get(id) is some(mark) and mark.supply is some(:folder)
}

pub fn Layer.hides_contents(self, folder: PathId) -> Bool {
  @marks.get(folder) is some(mark) and (mark.is_deleted or mark.supply is some(:file(_)))
}
