// Matches the titles that the owner gave the old folders with the folders of a new nesting.
import ./card { Recording }
import ./changes { Lineup }
import ./names
import ./routes { Route, Span }

// An old folder whose name has a part that the owner chose.
pub data TitledFolder { path: Text, route: Route, title: Text }

// Finds the old folder whose title each new one takes, by the new one's route. A title still fits a
// folder that holds the same recordings. Where several do, they're paired from the innermost out.
// Only the recordings that stay are compared, so an added one is given no route here.
pub fn kept_titles(lineup: Lineup, new_routes: [Route]) -> Map<Route, TitledFolder> {
  var staying_routes = copy new_routes
  for index, item in lineup.items {
    if item.present is none { staying_routes[index].clear() }
  }

  var titled = titled_by_span(lineup), kept = Map<Route, TitledFolder>()
  for folder in routes.folder_spans(staying_routes).entry_list().reversed() {
    edit unclaimed = titled.get(folder.value) else continue
    if unclaimed.pop() is some(innermost) { kept[folder.key] = innermost }
  }

  kept
}

// Returns the old path of each folder whose title no new one takes, sorted.
pub fn lost_titles(lineup: Lineup, new_routes: [Route]) -> List<Text> {
  kept = Set.of(kept_titles(lineup, new_routes).map((_, folder) => copy folder.path))
  titled_folders(lineup.contents.recordings)
    .map(folder => folder.path)
    .filter(path => not kept.has(path))
    .sorted()
}

// Groups the old folders that have titles by the span that their staying recordings will have.
fn titled_by_span(lineup: Lineup) -> Map<Span, List<TitledFolder>> {
  staying_spans = routes.folder_spans(lineup.items.map(item => item.present?.route else []))
  var titled = Map<Span, List<TitledFolder>>()
  for folder in titled_folders(lineup.contents.recordings) {
    staying = staying_spans.get(folder.route) else continue
    titled.get_or_insert(staying, []).push(folder)
  }

  titled
}

// Finds the old folders that have titles, each before those that it holds.
fn titled_folders(recordings: [Recording]) -> List<TitledFolder> {
  files = recordings.map(recording => copy names.last_in(recording.path))
  var titled = List<TitledFolder>()
  for route, span in routes.folder_spans(recordings.map(recording => recording.route)) {
    path = recordings[span.first].path.split('/').list()[..route.size].join("/")
    range = names.for_folder("", span.first, span.last, recordings.size)
    title = names.folder_title(names.last_in(path), range, files[span.first..span.last + 1])
    if not title.is_empty() { titled.push(TitledFolder { path, route, title }) }
  }

  titled
}
