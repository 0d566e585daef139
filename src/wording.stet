// The sentences that explain a lane, for the screen and for exports.
import ./layer { Layer, Need }
import ./library { Library }
import ./paths { PathTable, Place }
import ./repair
import ./rules { Reason, Rule }
import ./survey { Survey }

// Says what a layer does to a path, or returns none if it has no say.
pub fn action(known: PathTable, source: Layer, place: Place) -> Text? {
  match try source.effect(place) {
    :file(version) => "has {version}"
    :folder => "has a folder there"
    :hidden => {
      cause = place.folders.first_where(id => source.hides_contents(id)) else return "deletes it"
      name = known.nodes[cause].name
      if source.has_file(cause) { "has a file in place of {name}" } else { "deletes {name}" }
    }
  }
}

// The names are sorted, so that a sentence stays the same while the layers move.
fn any_of(shown: Survey, positions: [Size]) -> Text {
  positions.map(at => shown.name(at)).sorted().join(" or ")
}

pub fn need(known: PathTable, shown: Survey, reason: Reason) -> Text {
  owner = shown.name(reason.owner)
  path = known.spell(reason.need.place.id)
  match reason.need.wanted {
    :file(version) => "{owner} needs {version} of {path}"
    :gone => "{owner} needs {path} gone"
  }
}

pub fn rule(shown: Survey, derived: Rule) -> Text {
  "{any_of(shown, derived.highs)} must sit above {shown.name(derived.low)}"
}

pub fn why_rule(known: PathTable, shown: Survey, derived: Rule) -> Text {
  spoiler = shown.stack[derived.low]
  spoils = action(known, spoiler.value, derived.reason.need.place) else panic("a spoiler has a say")
  others = derived.need_count - 1
  more = if others == 0 {
    ""
  } else {
    " The same goes for {others.with_noun("other need", "other needs")}."
  }

  "{need(known, shown, derived.reason)}, and {spoiler.name} {spoils}.{more}"
}

pub fn why_broken(library: Library, shown: Survey, unmet: Need) -> Text {
  demand = repair.demand_for(shown.stack, unmet)
  if demand.suppliers.is_empty() and unmet.wanted is :file(_) { return why_missing(library, unmet) }

  winner = shown.stack[demand.spoilers.first() else panic("a spoiler decides the path")]
  spoils = action(library.known, winner.value, unmet.place) else panic("the decider has a say")
  if not demand.suppliers.is_empty() {
    return "{winner.name} {spoils}, and sits above {any_of(shown, demand.suppliers)}."
  }

  others = shown.names(demand.spoilers[1..])
  also = if others.is_empty() { "" } else { " It's also supplied by {others.join(", ")}." }
  "{winner.name} {spoils}, and no layer in this lane would hide it.{also}"
}

fn why_missing(library: Library, unmet: Need) -> Text {
  layers = library.layers.values()
  elsewhere = repair.demand_for(layers, unmet).suppliers.map(at => layers[at].name)
  if elsewhere.is_empty() { return "No layer has that copy." }

  "No layer in this lane has that copy, but {elsewhere.join(" or ")} has it."
}
