// How a recovery ends: with an outcome, or with a problem that has a list for the owner.

// What recovery does with a rearrangement, and which routes that should leave on the card.
pub table Direction | done: LogLine | routes: LogLine {
  undo              | "undone"      | "old"
  finish            | "finished"    | "new"
}

// Only `checked` says which routes the card has.
pub type Outcome =
  | not_needed
  | cleared               // a draft had neither a journal nor any recordings
  | checked(Direction)    // the recordings are at just the journal's paths
  | unchecked(Direction)  // the journal or the card couldn't be read

// After any of these but `changed`, the card is still unfinished.
pub type Problem =
  | repeated(List<Repeat>)                         // the card would have these recordings twice
  | stranded(hidden: List<Text>, reason: LogLine)  // nothing says where these recordings belong
  | blocked(taken: List<Text>, Direction)          // just what goes at these paths is still hidden
  | changed(List<Difference>, Direction)           // the card isn't what the journal accounts for

// Two files that would both be on the card as the recording `name`, by their present paths.
pub data Repeat { name: Text, first: Text, second: Text }

pub data Difference { path: Text, is_extra: Bool }

// This is the last line, which follows the list.
pub Problem is Shown {
  fn text(self) -> LogLine {
    match self {
      :repeated(_) =>
        "move the copies that were added off the card, with their folders, and try again"
      :stranded(_, reason) =>
        "{reason}. Move the recordings above out by hand, don't delete .renest, and then try again"
      :blocked(_, :undo) =>
        "the rearrangement is only partly undone, so some recordings are still hidden"
      :blocked(_, :finish) =>
        "new routes have replaced the old ones, but some recordings are still hidden"
      :changed(_, direction) => "the rearrangement has been {direction.done}, but the card was changed meanwhile: ask renest routes for the buttons"
    }
  }
}
