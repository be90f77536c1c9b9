// The least score of any nesting, at any depth or within a limit, for cards whose nestings are too
// many to list. It calls none of the program's code, and takes none of the search's short cuts: it
// tries every run of recordings at every slot, and never packs a score into one number.
import ./model
import ./saving { Notice }

// What the search promises to make least, in order of importance: the counted presses with the
// relearning, the recordings that move, and the presses along the routes. For the gentle nesting,
// the first two change places.
pub type Score = (Int, Int, Int)

pub fn ranked(parts: Score, is_gentle: Bool) -> Score {
  if is_gentle { (parts.1, parts.0, parts.2) } else { parts }
}

// The least score of each run, by its first recording and its end, as the entries of a folder from
// some slot on. It's none if the run can't go there.
type Runs = List<List<Score?>>

type Card {
  notices: [Notice],
  relearn: Int,
  is_gentle: Bool,
  max_depth: Size?,
  far_runs: Map<(Int, Int), Runs>,  // by `far_key`, for a slot that's past every old route
}

// It's none if no nesting keeps the pins.
pub fn score(
  notices: [Notice],
  relearn: Int,
  is_gentle: Bool = false,
  max_depth: Size? = none,
) -> Score? {
  // Past the old routes, a press that doesn't part some recordings from the others is wasted.
  longest =
    notices.map(notice => model.count_presses(notice.route else [])).max() else return (0, 0, 0)
  most_presses = longest + notices.size + 1

  var card = Card { notices, relearn, is_gentle, max_depth, far_runs: Map() }
  for presses in reverse 1..=most_presses {
    alone = notices.map(notice => card.moved(notice, presses))
    for depth in 0..=(max_depth else 0) {
      runs = best_of(alone, card.far(presses + 1, depth + 1), card.far(presses + 1, depth))
      card.far_runs[card.far_key(presses, depth)] = runs
    }
  }

  card.runs_at([0])[0][notices.size]
}

// `depth` is the number of folders that the slot is inside, which only matters under a limit.
fn Card.far_key(self, presses: Int, depth: Int) -> (Int, Int) {
  (presses, if @max_depth is none { 0 } else { depth })
}

// No run can go past the limit, or past the most presses.
fn Card.far(self, presses: Int, depth: Int) -> Runs {
  @far_runs.get(@far_key(presses, depth)) else no_runs(@notices.size)
}

fn Card.runs_at(self, slot: List<Size>) -> Runs {
  (presses, depth) = (model.count_presses(slot), slot.size - 1)
  if @max_depth is some(most) and depth > most { return no_runs(@notices.size) }
  if not @notices.any(notice => notice.route is some(route) and leads_to(slot, route)) {
    return @far(presses, depth)
  }

  alone = @notices.map(notice => {
    if notice.route == slot {
      some(ranked((notice.plays * presses, 0, presses), @is_gentle))
    } else {
      @moved(notice, presses)
    }
  })

  var next = copy slot
  next[slot.size - 1] += 1
  best_of(alone, @runs_at(slot + [0]), @runs_at(next))
}

// Whether next and enter can go on from this slot to the end of the route.
fn leads_to(slot: [Size], route: [Size]) -> Bool {
  level = slot.size - 1
  route.size > level and route[..level] == slot[..level] and route[level] >= slot[level]
}

fn Card.moved(self, notice: Notice, presses: Int) -> Score? {
  if notice.route is none {
    return ranked((notice.plays * presses, 0, presses), @is_gentle)
  }

  if notice.is_pinned { return none }
  ranked((notice.plays * presses + @relearn * min(Int(notice.plays), 10), 1, presses), @is_gentle)
}

// A slot holds one recording `alone`, or a folder with a run `inside`. The rest come `after` it.
fn best_of(alone: [Score?], inside: Runs, after: Runs) -> Runs {
  count = alone.size
  var runs = no_runs(count)
  for first in 0..count {
    edit row = runs[first]
    for split in first + 1..=count {
      var entry = inside[first][split]
      if split == first + 1 and alone[first] is some(lone) { lower(edit entry, lone) }
      here = entry else continue

      lower(edit row[split], here)
      for end in split + 1..=count {
        rest = after[split][end] else continue
        lower(edit row[end], (here.0 + rest.0, here.1 + rest.1, here.2 + rest.2))
      }
    }
  }

  runs
}

fn no_runs(count: Size) -> Runs { List.filled(count, List.filled(count + 1, none)) }

fn lower(edit held: Score?, offered: Score) {
  if held is some(least) and least <= offered { return }
  held = offered
}
