// The sentences that explain a lane, for the screen and for exports.
import ./layer { Layer, Need }
import ./library { Library }
import ./paths { PathTable, Place }
import ./repair
import ./rules { Reason, Rule }
import ./stack
import ./survey { Survey }

// Says what a layer does to a path, or returns none if it has no say.
pub fn action(known: PathTable, source: Layer, place: Place) -> Text? {
  match try source.effect(place) {
    :file(version) => "has {version}"
    :folder => "has a folder there"
    :hidden => {
      cause = place.folders.first_where(id => source.hides_contents(id)) else return "deletes it"
      name = known.nodes[cause].name
      if source.has_file(cause) { "has a file in place of {name}" } else { "deletes {name}" }
    }
  }
}

// The names are sorted, so that a sentence stays the same while the layers move.
fn any_of(shown: Survey, positions: [Size]) -> Text {
  positions.map(at => shown.name(at)).sorted().join(" or ")
}

pub fn need(known: PathTable, shown: Survey, reason: Reason) -> Text {
  "{shown.name(reason.owner)} needs {reason.need.version} of {known.spell(reason.need.place.id)}"
}

pub fn rule(shown: Survey, derived: Rule) -> Text {
  "{any_of(shown, derived.highs)} must sit above {shown.name(derived.low)}"
}

pub fn why_rule(known: PathTable, shown: Survey, derived: Rule) -> Text {
  spoiler = shown.stack[derived.low]
  spoils = action(known, spoiler.value, derived.reason.need.place) else panic("a spoiler has a say")
  others = derived.need_count - 1
  more = if others == 0 {
    ""
  } else {
    " The same goes for {others.with_noun("other need", "other needs")}."
  }

  "{need(known, shown, derived.reason)}, and {spoiler.name} {spoils}.{more}"
}

pub fn why_broken(library: Library, shown: Survey, unmet: Need) -> Text {
  suppliers = repair.demand_for(shown.stack, unmet).suppliers
  if suppliers.is_empty() { return why_missing(library, unmet) }

  winner = shown.stack[stack.decider(shown.stack, unmet.place) else panic("a supplier has a say")]
  spoils = action(library.known, winner.value, unmet.place) else panic("the decider has a say")
  "{winner.name} {spoils}, and sits above {any_of(shown, suppliers)}."
}

pub fn why_missing(library: Library, unmet: Need) -> Text {
  layers = library.layers.values()
  elsewhere = repair.demand_for(layers, unmet).suppliers.map(at => layers[at].name)
  if elsewhere.is_empty() { return "No layer has that copy." }

  "No layer in this lane has that copy, but {elsewhere.join(" or ")} has it."
}
