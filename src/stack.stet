// Decides each path in a stack of layers. Here and everywhere else, the top layer comes first.
import ./layer { Layer, Need }
import ./paths { Place }

pub type Stack = List<Frozen<Layer>>

// Returns the position of the layer that decides this path, or none if no layer has a say.
pub fn decider(stack: [Frozen<Layer>], place: Place) -> Size? {
  // **The highest layer decides.**
  claim if result is some(at) {
    at < stack.size
      and stack[at].effect(place) is not none
      and every above in 0..at { stack[above].effect(place) is none }
  }

  claim if result is none {
    every at in 0..stack.size { stack[at].effect(place) is none }
  }

  stack.find_where(candidate => candidate.effect(place) is not none)
}

// Returns what the desktop ends up with at this path, or none if no layer has a say.
pub fn outcome(stack: [Frozen<Layer>], place: Place) -> layer.Effect? {
  stack[try decider(stack, place)].effect(place)
}

// The path is needed gone, and no layer supplies it.
pub spec fn is_unopposed(stack: [Frozen<Layer>], need: Need) -> Bool {
  need.wanted is :gone and every at in 0..stack.size { stack[at].supply(need.place.id) is none }
}

// Some layer supplies the exact copy that's needed, or hides the path that's needed gone, and none
// above it has a say on that path. Or else there's nothing to hide.
pub spec fn is_met(stack: [Frozen<Layer>], need: Need) -> Bool {
  is_unopposed(stack, need) or any at in 0..stack.size {
    stack[at].grants(need) and every above in 0..at { stack[above].effect(need.place) is none }
  }
}

pub spec fn works(stack: [Frozen<Layer>]) -> Bool {
  every owner in stack {
    every need in owner.needs { is_met(stack, need) }
  }
}

// Returns whether the desktop ends up with just what's needed at the path.
pub fn meets(stack: [Frozen<Layer>], need: Need) -> Bool {
  claim result == is_met(stack, need)

  need.wanted.accepts(outcome(stack, need.place) else :hidden)
}

// **Deleting hides only what's lower.** A layer's file reaches the desktop whatever that layer and
// those below it delete, so long as no higher layer has a say.
pub proof fn only_higher_layers_hide(
  stack: [Frozen<Layer>],
  at: Size,
  place: Place,
  version: Text,
) {
  require at < stack.size and stack[at].supply(place.id) == some(:file(version))
  require every above in 0..at { stack[above].effect(place) is none }

  claim outcome(stack, place) is some(:file(won)) and won == version
}

// Nothing in a deleted folder reaches the desktop from a lower layer.
pub proof fn deleted_folder_hides_lower_layers(
  stack: [Frozen<Layer>],
  at: Size,
  place: Place,
  folder: paths.PathId,
) {
  require at < stack.size and place.folders.has(folder) and stack[at].deletes(folder)

  claim decider(stack, place) is some(winner) and winner <= at
}
