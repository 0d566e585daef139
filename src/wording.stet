// The sentences that explain a lane, for the screen and for exports.
import ./layer { Layer, PathNeed }
import ./library { Library }
import ./ordering { Demand }
import ./paths { PathTable, Place }
import ./repair
import ./rules { Reason, Rule }
import ./stack
import ./survey { Survey }

// Says what a layer does to a path, or returns none if it has no say.
pub fn action(known: PathTable, source: Layer, place: Place) -> Text? {
  match try source.effect(place) {
    :file(version) => "has {version}"
    :folder => "has a folder there"
    :hidden => {
      cause = place.folders.first_where(id => source.hides_contents(id)) else return "deletes it"
      name = known.nodes[cause].name
      if source.has_file(cause) { "has a file in place of {name}" } else { "deletes {name}" }
    }
  }
}

// The names are sorted, so that a sentence stays the same while the layers move.
fn any_of(shown: Survey, positions: [Size]) -> Text {
  positions.map(at => shown.name(at)).sorted().join(" or ")
}

pub fn need(known: PathTable, shown: Survey, reason: Reason) -> Text {
  owner = shown.name(reason.owner)
  match reason.need {
    :path(PathNeed { place, wanted: :file(version) }) =>
      "{owner} needs {version} of {known.spell(place.id)}"
    :path(PathNeed { place, wanted: :gone }) => "{owner} needs {known.spell(place.id)} gone"
    :pin(pin) => "{owner} is pinned to the {pin.name}"
  }
}

pub fn rule(shown: Survey, derived: Rule) -> Text {
  "{any_of(shown, derived.highs)} must sit above {shown.name(derived.low)}"
}

pub fn why_rule(known: PathTable, shown: Survey, derived: Rule) -> Text {
  clash = match derived.reason.need {
    :path(asked) => {
      spoiler = shown.stack[derived.low]
      spoils = action(known, spoiler.value, asked.place) else panic("a spoiler has a say")
      "{spoiler.name} {spoils}"
    }
    :pin(:top) => "{shown.name(derived.low)} isn't"
    :pin(:bottom) => "{any_of(shown, derived.highs)} isn't"
  }

  others = derived.need_count - 1
  more = if others == 0 {
    ""
  } else {
    " The same goes for {others.with_noun("other need", "other needs")}."
  }

  "{need(known, shown, derived.reason)}, and {clash}.{more}"
}

pub fn why_broken(library: Library, shown: Survey, unmet: Reason) -> Text {
  match unmet.need {
    :path(asked) => why_spoiled(library, shown, asked)
    :pin(pin) => {
      others = shown.names(stack.on_wrong_side(shown.stack, unmet.owner, pin))
      "It sits {if pin is :top { "below" } else { "above" }} {others.join(", ")}."
    }
  }
}

fn why_spoiled(library: Library, shown: Survey, unmet: PathNeed) -> Text {
  Demand { highs: granters, lows: spoilers } = repair.path_demand(shown.stack, unmet)
  if granters.is_empty() and unmet.wanted is :file(_) { return why_missing(library, unmet) }

  winner = shown.stack[spoilers.first() else panic("a spoiler decides the path")]
  spoils = action(library.known, winner.value, unmet.place) else panic("the decider has a say")
  if not granters.is_empty() {
    return "{winner.name} {spoils}, and sits above {any_of(shown, granters)}."
  }

  others = shown.names(spoilers[1..])
  also = if others.is_empty() { "" } else { " It's also supplied by {others.join(", ")}." }
  "{winner.name} {spoils}, and no layer in this lane would hide it.{also}"
}

fn why_missing(library: Library, unmet: PathNeed) -> Text {
  layers = library.layers()
  elsewhere = repair.path_demand(layers, unmet).highs.map(at => layers[at].name)
  if elsewhere.is_empty() { return "No layer has that copy." }

  "No layer in this lane has that copy, but {elsewhere.join(" or ")} has it."
}
