# Reviews

The owner has since settled gaps 3, 4, 6, 11 and 13, as README.md describes. The others stay as they are.

## 2027-01-09, after `--max-depth`

**No bug found.**

### What I tried
All of it was on the built program. FAT, a real player and a real power cut weren't tried.

- **The choice of nesting.** 4,800 drawn cards of up to 11 recordings, nested by hand, with limits of 0 to
  5, pins, changes, ties, the largest counts, and thresholds at the saving and just below it. A separate
  model agreed on the best nesting, the gentle one and which pin is refused. `plan` and `apply` agreed,
  and the printed buttons played the right files.
- **Interruptions.** 3,389 runs of `apply` were killed, signaled, or given a full or failing disk at a
  drawn system call, and about half had a recovery with a kill drawn for it too. After `recover`, every
  card was exactly the old one or the new one.
- **Odd text.** About 2,500 cards with commas, quotes, formula signs, line breaks and Latin-1 bytes in their
  names went through `counts` and `apply`, and kept their names and order. Counts such as `2.000`, pins
  such as `sí` and limits such as `1.0` are refused, and not misread.
- **The system.** Links to the card and the counts, hard links, closed and full outputs, one run piped into
  another, a recording replaced during `apply`, and a card inside a card.
- **Size.** 1,000 recordings took 2 to 6 s with a limit of 3 or a million, and 13 s if each began four
  folders deep in folders of its own. 3,000 took 26 s with a limit of 0.

### For the owner to decide
Each of these follows README.md or NOTES.md, but could hurt someone, and the program gives no warning.

1. **A recording that's copied in by hand moves a pinned one.** Pin `c.mp3` on a card of `a.mp3`, `b.mp3` and
   `c.mp3`, and then copy in `aa.mp3` and give it a row. `apply` gives `c.mp3` "next 3 times, enter" with no old
   buttons, and the memorized "next 2 times, enter" plays `b.mp3`. Should pins be remembered between runs?
2. **Leaving out the limit once undoes it.** 26 recordings that were nested with `--max-depth 1` went three
   folders deep on the next `apply --threshold 0` without it, and all 26 routes changed. The ticket asks for
   that. Should the sums say how deep the new nesting goes?
3. **Folder names are dropped for good, and `plan` doesn't show it.** With `--max-depth 1`, a folder
   `1 Avisos` that holds only `2027` becomes `001-002__2027`. With 0, all of the names go. Should the run
   list the names that it drops?
4. **A year before `__` is taken for a place, in a source's name too.** `2026__navidad.mp3` becomes
   `001__navidad.mp3`. On a card of `001__2027__sorteo.mp3` and `002__sorteo.mp3`, whose tables say
   `2027__sorteo.mp3` and `sorteo.mp3`, the row `replace,n/2027__sorteo.mp3,` replaces `sorteo.mp3`. The old
   file is kept, but nothing says which one it was. Should the run name what it replaces?
5. **Buttons are printed for some cards that a player may show differently.** `zona.mp3` is put before
   `àvia.mp3`, and `uno.mp3` before an `último.mp3` whose accent is a separate mark, as a Mac may store it.
   A `1.mp4` at the top isn't counted, so on a player that shows it, the routes after it are off by one.
   Should these be refused, or warned of?
6. **An empty file passes for a recording.** `plan` accepts a `replace` whose source has 0 bytes, as a
   failed download might. Should it be refused?
7. **An interrupted card inside another isn't noticed.** After `apply card/1` is killed, `routes card` leaves
   out the hidden recordings, and `recover card` says that there's nothing to recover. `apply card` refuses, but
   advises moving `1/.renest` to the top or off the card, though it holds those recordings.
   `recover card/1` brings them back. Should the advice say so?

## 2027-01-09, a second look

**No bug found.**

### What I tried
All of it was on the built program, where the review above didn't look. FAT, a real player and a real power
cut still weren't tried.

- **A card's life.** 600 cards that began with 12 to 45 recordings each went through eight runs in a row, with
  changes, pins, and limits of 0 to 7 or none. A separate model agreed on the saving, the chosen nesting's cost and
  whether the pins could be kept. The buttons, the folders' names and the withdrawn files were right too.
- **Odd names in the changes and the journal.** 2,000 cards with quotes, backslashes, line breaks and Latin-1
  bytes had an `apply` with one change of each kind, and a kill at a drawn step. Each was then copied elsewhere
  and recovered there, to the old card or the new one. One table was refused, for a source's path with
  `,'@` in it, which reads as an escaped formula.
- **Other disks and kernels,** by making system calls fail. `apply` works without `renameat2`, hard links,
  `openat2` or `statx`. Without locks or syncs, or on a read-only disk, it fails and moves nothing.
- **Other programs.** Eight `apply` runs at once, 50 times over, lost no replacement. Nine kinds of edit
  between the plan and the moves each had the run undone. Ctrl-C stops the search at once.
- **Spreadsheets.** A byte-order mark and CRLF are read. `12.000`, `2,000`, `VERDADERO`, short rows, repeated
  columns and UTF-16 are refused, and not misread.
- **Extremes.** A source of 2 GB, paths of over 4,096 bytes, times before 1970, and running from inside the
  card all work. Planning again for 3,000 recordings that the program had nested took 127 s and 650 MB. With
  a change, 1,000 took 2 to 13 s with a limit of 3 or a million, and up to 24 s with one of 20.

### For the owner to decide
These are new, and are numbered on from those above. None breaks a rule in README.md or NOTES.md.

8. **Adding at the front makes the card one folder deeper each time.** Start with `a.mp3`, `b.mp3` and `c.mp3`,
   played 500, 5 and 5 times. Add one recording a run, with an empty `after` and 0 plays, since it's new. Even
   with `--threshold 0`, the tenth takes 10 presses of enter, and the 51st takes 51. `--max-depth` or a guess at
   its plays limits that. Should an added recording with 0 plays be warned of?
9. **`aviso.mp3` is put after `aviso 2.mp3` and `aviso 3.mp3`,** since a space sorts before a dot. The card
   isn't refused, and `apply` numbers them in that order for good, so part one plays last. Should the order
   be refused if it changes when the extensions are left off?
10. **An added recording can go in the wrong named folder.** `1 Avisos` holds `a.mp3` and `b.mp3`, and `2 Rascas`
    holds `c.mp3` and `d.mp3`, all played equally. To make `rasca.mp3` the first of the Rascas, the only row is
    `add,n/rasca.mp3,b.mp3`, and that puts it in `001-003__1 Avisos`. `plan` shows its buttons but not its
    folder. Should a row be able to name the folder?
11. **Recovery mixes an old edition into a new one.** Kill `apply` while `a.mp3` and `b.mp3` are hidden, delete
    all that's on show, and copy in `x.mp3` and `y.mp3`. The next `apply` brings the two old ones back in front
    of them and says that the card "has its old routes", before it refuses the counts. Should recovery stop
    at recordings that the journal doesn't know?
12. **The list of routes to relearn is lost with a killed run.** If the kill comes after the new routes are
    committed to, the same `apply` again finishes them, says "It changes 0 of 3 routes", and prints no old
    buttons, though all three changed. Should recovery print them?
13. **A damaged journal leaves no way on.** If `.renest/moves.json` is cut short or deleted while there's a
    draft, `recover` and `apply` only say that it's damaged or missing, and `routes` says to run `recover`.
    The recordings are safe in `.renest/draft`. Should the message say so, since deleting `.renest` loses them?
14. **`add` accepts a name that only looks the same as one on the card.** `rasca.MP3` is added beside
    `rasca.mp3`, and so is a `cupón.mp3` whose accent is a separate mark beside the usual one, so the
    old notice stays in play. Should these be refused, as the very same name is?
15. **Accents in Latin-1 names escape rule 11.** If the ú of `último.mp3` is the byte FA, as on a card that's
    mounted with that character set, it's put after `zona.mp3` and the card isn't refused. The tables print
    the letter as U+10FEFA. Should such names be refused?
16. **A card that's kept as a folder on a computer has two surprises.** Its folders are made afresh, so one with
    mode 700 comes back as 755. And after `mv card old; cp -r old card` during a run, `apply` rearranges `old`
    and prints its buttons as a success, while `card` is unchanged. Should either be guarded against?
