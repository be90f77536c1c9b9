# Reviews

## 2027-01-09, after `--max-depth`

**No bug found.**

### What I tried
All of it was on the built program. FAT, a real player and a real power cut weren't tried.

- **The choice of nesting.** 4,800 drawn cards of up to 11 recordings, nested by hand, with limits of 0 to
  5, pins, changes, ties, the largest counts, and thresholds at the saving and just below it. A separate
  model agreed on the best nesting, the gentle one and which pin is refused. `plan` and `apply` agreed,
  and the printed buttons played the right files.
- **Interruptions.** 3,389 runs of `apply` were killed, signaled, or given a full or failing disk at a
  drawn system call, and about half had a recovery with a kill drawn for it too. After `recover`, every
  card was exactly the old one or the new one.
- **Odd text.** About 2,500 cards with commas, quotes, formula signs, line breaks and Latin-1 bytes in their
  names went through `counts` and `apply`, and kept their names and order. Counts such as `2.000`, pins
  such as `sí` and limits such as `1.0` are refused, and not misread.
- **The system.** Links to the card and the counts, hard links, closed and full outputs, one run piped into
  another, a recording replaced during `apply`, and a card inside a card.
- **Size.** 1,000 recordings took 2 to 6 s with a limit of 3 or a million, and 13 s if each began four
  folders deep in folders of its own. 3,000 took 26 s with a limit of 0.

### For the owner to decide
Each of these follows README.md or NOTES.md, but could hurt someone, and the program gives no warning.

1. **A recording that's copied in by hand moves a pinned one.** Pin `c.mp3` on a card of `a.mp3`, `b.mp3` and
   `c.mp3`, and then copy in `aa.mp3` and give it a row. `apply` gives `c.mp3` "next 3 times, enter" with no old
   buttons, and the memorized "next 2 times, enter" plays `b.mp3`. Should pins be remembered between runs?
2. **Leaving out the limit once undoes it.** 26 recordings that were nested with `--max-depth 1` went three
   folders deep on the next `apply --threshold 0` without it, and all 26 routes changed. The ticket asks for
   that. Should the sums say how deep the new nesting goes?
3. **Folder names are dropped for good, and `plan` doesn't show it.** With `--max-depth 1`, a folder
   `1 Avisos` that holds only `2027` becomes `001-002__2027`. With 0, all of the names go. Should the run
   list the names that it drops?
4. **A year before `__` is taken for a place, in a source's name too.** `2026__navidad.mp3` becomes
   `001__navidad.mp3`. On a card of `001__2027__sorteo.mp3` and `002__sorteo.mp3`, whose tables say
   `2027__sorteo.mp3` and `sorteo.mp3`, the row `replace,n/2027__sorteo.mp3,` replaces `sorteo.mp3`. The old
   file is kept, but nothing says which one it was. Should the run name what it replaces?
5. **Buttons are printed for some cards that a player may show differently.** `zona.mp3` is put before
   `àvia.mp3`, and `uno.mp3` before an `último.mp3` whose accent is a separate mark, as a Mac may store it.
   A `1.mp4` at the top isn't counted, so on a player that shows it, the routes after it are off by one.
   Should these be refused, or warned of?
6. **An empty file passes for a recording.** `plan` accepts a `replace` whose source has 0 bytes, as a
   failed download might. Should it be refused?
7. **An interrupted card inside another isn't noticed.** After `apply card/1` is killed, `routes card` leaves
   out the hidden recordings, and `recover card` says that there's nothing to recover. `apply card` refuses, but
   advises moving `1/.renest` to the top or off the card, though it holds those recordings.
   `recover card/1` brings them back. Should the advice say so?
