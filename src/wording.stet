// The sentences that explain a lane, for the screen and for exports.
import ./layer { Layer }
import ./paths { PathTable, Place }

// Says what a layer does to a path, or returns none if it has no say.
pub fn action(known: PathTable, source: Layer, place: Place) -> Text? {
  match try source.effect(place) {
    :file(version) => "has {version}"
    :folder => "has a folder there"
    :hidden => {
      cause = place.folders.first_where(id => source.hides_contents(id)) else return "deletes it"
      name = known.nodes[cause].name
      if source.has(cause) and not source.has_folder(cause) {
        "has a file in place of {name}"
      } else {
        "deletes {name}"
      }
    }
  }
}
