// What the owner asks of plan and apply. The fields' comments are their --help.
import cli

pub data Terms {
  threshold: Size,     // rearrange only to save more presses than this, after relearning
  relearn: u32 = 5,    // the presses that one wrong try at a changed route wastes
  changes: cli.File?,  // a table of recordings to add, replace and withdraw
  max_depth: Size?,    // the most folders that a recording may be inside
}

pub Terms is cli.Cli {
  threshold as "--threshold PRESSES",
  relearn as "--relearn PRESSES",
  changes as "--changes FILE",
  max_depth as "--max-depth N"
}
