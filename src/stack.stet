// Decides each path in a stack of layers. Here and everywhere else, the top layer comes first.
import ./layer { Layer, Need, PathNeed, Pin }
import ./paths { Place }

pub type Stack = List<Frozen<Layer>>

// Returns the position of the layer that decides this path, or none if no layer has a say.
pub fn decider(stack: [Frozen<Layer>], place: Place) -> Size? {
  // **The highest layer decides.**
  claim if result is some(at) {
    at < stack.size
      and stack[at].effect(place) is not none
      and every above in 0..at { stack[above].effect(place) is none }
  }

  claim if result is none {
    every at in 0..stack.size { stack[at].effect(place) is none }
  }

  stack.find_where(candidate => candidate.effect(place) is not none)
}

// Returns what the desktop ends up with at this path, or none if no layer has a say.
pub fn outcome(stack: [Frozen<Layer>], place: Place) -> layer.Effect? {
  stack[try decider(stack, place)].effect(place)
}

// The path is needed gone, and no layer supplies it.
pub spec fn is_unopposed(stack: [Frozen<Layer>], need: PathNeed) -> Bool {
  need.wanted is :gone and every at in 0..stack.size { stack[at].supply(need.place.id) is none }
}

// Some layer supplies the exact copy that's needed, or hides the path that's needed gone, and none
// above it has a say on that path. Or else there's nothing to hide.
pub spec fn is_granted(stack: [Frozen<Layer>], need: PathNeed) -> Bool {
  is_unopposed(stack, need) or any at in 0..stack.size {
    stack[at].grants(need) and every above in 0..at { stack[above].effect(need.place) is none }
  }
}

// All of the layers between this one and that end of the stack are pinned there.
pub spec fn is_in_place(stack: [Frozen<Layer>], owner: Int, pin: Pin) -> Bool {
  every other in 0..stack.size {
    stack[other].is_pinned(pin) or if pin is :top { owner <= other } else { other <= owner }
  }
}

// `owner` is the position of the layer that has the need.
pub spec fn is_met(stack: [Frozen<Layer>], owner: Int, need: Need) -> Bool {
  match need {
    :path(path_need) => is_granted(stack, path_need)
    :pin(pin) => is_in_place(stack, owner, pin)
  }
}

pub spec fn works(stack: [Frozen<Layer>]) -> Bool {
  every owner in 0..stack.size {
    every need in stack[owner].needs { is_met(stack, owner, need) }
  }
}

pub fn meets(stack: [Frozen<Layer>], owner: Size, need: Need) -> Bool {
  claim result == is_met(stack, owner, need)

  match need {
    :path(asked) => asked.wanted.accepts(outcome(stack, asked.place) else :hidden)
    :pin(pin) => on_wrong_side(stack, owner, pin).is_empty()
  }
}

// Returns the positions of the layers that keep this one from its end of the stack.
pub fn on_wrong_side(stack: [Frozen<Layer>], owner: Size, pin: Pin) -> List<Size> {
  claim every other: Size {
    result.has(other)
      == (other < stack.size
        and not stack[other].is_pinned(pin)
        and if pin is :top { other < owner } else { other > owner })
  }

  unpinned(stack, pin).filter(other => if pin is :top { other < owner } else { other > owner })
}

// Returns the positions of the layers that don't have this pin.
pub fn unpinned(stack: [Frozen<Layer>], pin: Pin) -> List<Size> {
  positions: List<Size> = List.filled_by(stack.size, at => at)
  positions.filter(at => not stack[at].is_pinned(pin))
}

spec fn may_sit_above(high: Pin?, low: Pin?) -> Bool {
  (low != :top or high == :top) and (high != :bottom or low == :bottom)
}

// No two layers are the wrong way round for their pins.
spec fn are_pins_kept(stack: [Frozen<Layer>]) -> Bool {
  every low in 0..stack.size {
    every high in 0..low { may_sit_above(stack[high].pin(), stack[low].pin()) }
  }
}

// Returns the position that a new layer with this pin, or with none, is given.
pub fn entry_point(stack: [Frozen<Layer>], pin: Pin?) -> Size {
  // **A new layer puts no pin out of place,** its own or another's.
  claim result <= stack.size
  claim if are_pins_kept(stack) {
    (every above in 0..result { may_sit_above(stack[above].pin(), pin) })
      and every below in result..stack.size { may_sit_above(pin, stack[below].pin()) }
  }

  match pin {
    some(:top) => 0
    none => stack.find_where(other => other.pin() != :top) else stack.size
    some(:bottom) => (stack.find_last_where(other => other.pin() != :bottom) else return 0) + 1
  }
}

// **A stack that works has every pinned layer in its place.**
pub proof fn working_stack_keeps_pins(stack: [Frozen<Layer>]) {
  require works(stack)

  claim are_pins_kept(stack)
}

// **A stack that works has no file or folder at a path that's needed gone.**
pub proof fn gone_path_stays_gone(stack: [Frozen<Layer>], owner: Size, place: Place) {
  require works(stack) and owner < stack.size
  require stack[owner].needs.has(:path(PathNeed { place, wanted: :gone }))

  claim outcome(stack, place) is none | some(:hidden)
}

// **Deleting hides only what's lower.** A layer's file reaches the desktop whatever that layer and
// those below it delete, so long as no higher layer has a say.
pub proof fn only_higher_layers_hide(
  stack: [Frozen<Layer>],
  at: Size,
  place: Place,
  version: Text,
) {
  require at < stack.size and stack[at].supply(place.id) == some(:file(version))
  require every above in 0..at { stack[above].effect(place) is none }

  claim outcome(stack, place) is some(:file(won)) and won == version
}

// Nothing in a deleted folder reaches the desktop from a lower layer.
pub proof fn deleted_folder_hides_lower_layers(
  stack: [Frozen<Layer>],
  at: Size,
  place: Place,
  folder: paths.PathId,
) {
  require at < stack.size and place.folders.has(folder) and stack[at].deletes(folder)

  claim decider(stack, place) is some(winner) and winner <= at
}
