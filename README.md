# renest

Blind lottery vendors in Spain hear product notices and instructions on a player that has only next,
enter and back buttons. A notice near the end of its memory card can take dozens of presses to reach.

renest is a Linux command for the person who prepares those cards. You tell it how often each recording
is played, and it nests the recordings in folders, so that the most played come within the fewest
presses. It then prints the buttons for each one. The recordings stay in their order, and a *route*, or
sequence of buttons, that people have memorized changes only where that's worth the relearning.

The player is taken to show each folder sorted by name, and to start every play on the first entry of
the top folder. Next moves on by one entry, and enter plays a recording or opens a folder at its first
entry. No route needs back.

## Rearranging a card

Build the program from the top of this project. That takes a few minutes, since it also proves and tests
it.

    stet release -o out/renest
    export PATH="$PWD/out:$PATH"

A card is any folder of recordings, and the order that it has now is taken as the proper one. Make a small
one to try:

    cd "$(mktemp -d)"
    mkdir card
    for name in 1-bienvenida 2-cupon 3-eurojackpot 4-rasca 5-sueldazo 6-cierre; do
      echo "$name" > "card/$name.mp3"
    done

Print a table of counts, which has a row for each recording:

    renest counts card > counts.csv

Fill in how often each is played, and *pin* those whose buttons mustn't change. You can do that in a
spreadsheet, or like this:

    cat > counts.csv <<END
    recording,plays,pinned
    1-bienvenida.mp3,20,yes
    2-cupon.mp3,40,no
    3-eurojackpot.mp3,2,no
    4-rasca.mp3,15,no
    5-sueldazo.mp3,3,no
    6-cierre.mp3,300,no
    END

Ask what would change, if the card is to be rearranged only to save more than 100 presses:

    renest plan card counts.csv --threshold 100

That changes nothing. It gives the sums on standard error, and the buttons on standard output:

    The counted plays take 1981 presses, and the best nesting takes 1141.
    It changes 5 of 6 routes, which cost 175 presses to relearn.
    The saving of 665 exceeds the threshold of 100.
    The card would be rearranged.
    recording,presses,buttons,old buttons
    1-bienvenida.mp3,1,enter,
    2-cupon.mp3,3,"next, enter, enter","next, enter"
    3-eurojackpot.mp3,4,"next, enter, next, enter","next 2 times, enter"
    4-rasca.mp3,5,"next, enter, next 2 times, enter","next 3 times, enter"
    5-sueldazo.mp3,6,"next, enter, next 3 times, enter","next 4 times, enter"
    6-cierre.mp3,3,"next 2 times, enter","next 5 times, enter"

Now rearrange the card, keep the same table for the vendors, and look at the result:

    renest apply card counts.csv --threshold 100 > buttons.csv
    find card -type f | sort

The four in the middle now share a folder, so the favorite at the end takes three presses and not six:

    card/001__1-bienvenida.mp3
    card/002-005/002__2-cupon.mp3
    card/002-005/003__3-eurojackpot.mp3
    card/002-005/004__4-rasca.mp3
    card/002-005/005__5-sueldazo.mp3
    card/006__6-cierre.mp3

At any time, `renest routes card` prints the buttons for the card as it is. The exit code is 0 whether or
not the card was rearranged, 1 for a failure, and 2 for a wrong command line.

### What relearning costs

A changed route is taken to go wrong on its first 10 plays, or on all of them if it has fewer. Each wrong
try costs 5 presses, or what you give as `--relearn`. Raise that to disturb fewer routes. The threshold is
compared with the saving that's left after relearning.

### What happens to your names

`apply` puts each recording's *place* on the card before its name, as in `004__rasca.mp3`, and the tables
leave it out. A number of six digits or more before `__` is yours, so `20270109__sorteo.mp3` becomes
`001__20270109__sorteo.mp3`, and its row in the counts needs the date too. A shorter number is taken for a
place and replaced, so `2026__navidad.mp3` loses its year, while `2026-navidad.mp3` keeps it.

A folder is named for the range of places that it holds. Your own name for it, its *title*, follows that,
as in `002-005__Rascas`, for as long as some folder holds just the same recordings. With new buttons,
`plan` and `apply` list each folder whose title is dropped, by its path before the run, as in
`1 Avisos loses its name`.

### How long it takes

The time grows with the cube of the number of recordings. It's a fraction of a second for 300, up to
5 seconds for 1,000, and up to 3 minutes and 650 MB for 3,000, plus the card's own time to rename them.
`plan` and `apply` refuse a card of over 99,999 recordings, whose places would need six digits.

## If `apply` is cut off

While `apply` works, recordings are *hidden* from the player, in the card's folder `.renest`. If it's cut
off, some may stay there, so don't delete that folder. `renest recover card` brings them back, with all of
the old routes or all of the new ones, and the next `apply` does that too. Recover before you refill the
card from a copy, or you may be asked to take the copies off again.

If `apply` fails after the routes have changed, it or `recover` says so, and `routes` prints the new
buttons. One that's killed can't say, so ask `routes` even if there was nothing to recover.

Recovery also lists some paths, exits with 1 and prints no buttons in these three cases:

- **A path is taken.** Recovery overwrites nothing, and brings back every recording whose way is free.
  When it undoes the run, one stays hidden only if a different file or a folder has its old path, or a
  file has the path of one of its old folders. When it finishes the run, a top entry stays hidden only if
  its name is taken. Move away what's at each listed path, and run `recover` again.
- **The card was changed meanwhile.** Recovery checks the card against its journal of moves before it says
  which routes the card has. If recordings were added, moved or deleted, it still brings the hidden ones
  back, but lists each difference, as in `c.mp3 is missing` or `x.mp3 is extra`. The next run finds
  nothing to recover.
- **The journal is damaged or missing.** Undoing needs `.renest/moves.json`. Without it, recovery moves
  nothing and lists every hidden recording, withdrawn and replaced ones too. The list may include a copy
  of a source, beside the recording that it was to replace. Move them out by hand, and recovery then
  succeeds, but can't say which routes the card has.

## Adding, replacing and withdrawing

Give `plan` and `apply` a table of changes, as in `--changes changes.csv`:

    change,recording,after
    add,nuevos/verano.mp3,aviso.mp3
    replace,nuevos/cupon.mp3,
    withdraw,rasca.mp3,

- Rows take effect from the top, and a table without rows is like none.
- `add` copies a file onto the card, right after the recording in `after`, or first if that's empty. The
  file is found from the current folder, and is known by its name, less any place.
- `replace` copies a file in for the recording of the same name, which keeps its row and its pin.
- To replace a recording that the tables call `2027__sorteo.mp3`, call the source `001__2027__sorteo.mp3`.
  Without a place in front, its year would be taken for one.
- An empty source is refused, but the sound isn't otherwise checked, so listen to a download first. An
  empty recording that's already on the card still counts.
- `withdraw` takes a recording out of play.
- Withdrawn and replaced files are kept in `.renest-withdrawn/1` on the card, or under the lowest number
  that's free. They still take up room there, until you delete them.
- The counts need one row for each recording that the card will have. An added one costs no
  relearning, and its pin holds from the next run.

The changes are made whatever the threshold, with one of two nestings that both keep every pin. The
*gentle* one changes the fewest routes. The *best* one is used only if it's cheaper by more than the
threshold:

    The gentle nesting takes 1020 presses. It changes 0 of 3 routes, which cost 0 presses to relearn.
    The best nesting takes 430 presses. It changes 3 of 3 routes, which cost 30 presses to relearn.
    The saving of 560 doesn't exceed the threshold of 560, so the gentle one is used.

Finding both takes twice as long as finding one. In the buttons, an added recording's old ones read
`new`, and withdrawn recordings come last, as in `rasca.mp3,,withdrawn,"next, enter"`.

`plan` and `apply` exit with 1, print no buttons and leave the card alone if:

- a row has an unknown change, or an `after` on anything but `add`, or changes a recording a second time
- a source is missing, unreadable, empty or not a recording
- a source's name begins with a place, and that whole name is what the tables call a recording that's on
  the card, or that an earlier row adds
- a row adds a name that's on the card, or replaces, withdraws or follows one that isn't by then
- no recording would be left
- no nesting keeps the pins. They then name the first pinned recording that can't keep its buttons
  together with the pins before it.

If `apply` is cut off or fills the card, recovery leaves all of the changes or none. If it finishes the
run, the card has the changes, so don't give the same table again. `plan` doesn't check for room.

## Limiting the depth

Give `plan` and `apply` the most folders that a recording may be inside, as in `--max-depth 2`. With 0,
everything is at the top, and with 1 there may be folders, but none inside another. What the player
skips, such as `.renest-withdrawn`, doesn't count. The limit isn't remembered, so give it each time.

- The best nesting and the gentle one are chosen among those within the limit, with or without
  `--changes`. The sums and the saving are for those.
- If the card has a recording that's deeper, standard error says so, and the limit counts as asking for
  changes. So the card is brought within it whatever the threshold: by the gentle nesting, unless the
  best one is cheaper by more than the threshold.
- A card that's within the limit, with no changes, still needs a saving over the threshold.
- Pins still hold. If no nesting within the limit keeps them, as when a pinned recording is itself too
  deep, `plan` and `apply` exit with 1, print no buttons and leave the card alone. They name the first
  pin that can't be kept. Unpin it, or raise the limit.

For 1,000 recordings, a limit of 3 or of a million takes a few seconds. Each folder that the limit
allows adds about a third of a second and 10 MB to finding a nesting, until the limit is too deep to
matter. Bringing 3,000 recordings within a limit of 3 takes 2 minutes and 500 MB.

## Names whose order depends on the player

Players differ in how they sort, so `routes`, `counts`, `plan` and `apply` refuse a card if two entries
of one folder would swap places:

- when numbers are compared by value, as `2.mp3` and `10.mp3` would
- when á, é, í, ó, ú, ü and ñ, and their capitals, are read as a, e, i, o, u, u and n, as `último.mp3`
  and `zona.mp3` would

Names that would only become equal are accepted, with `cupon.mp3` before `cupón.mp3`. All else is sorted
by its bytes, ignoring the case of A to Z. That includes spaces, `_`, other letters such as ç, and accents
that are stored as separate marks, so your player may sort those differently and the card isn't refused.
Numbering the names, as in `01-último.mp3` and `02-zona.mp3`, settles their order.

## What can stand in the way

If there are changes, the card is deeper than the limit, or the saving exceeds the threshold, `plan` and
`apply` both refuse a card with any of these obstacles:

- A folder that the player shows holds something that it skips, such as `1/Thumbs.db`.
- A recording's or a folder's new name would be over 255 bytes. A letter such as ñ takes two. With up
  to 999 recordings, the numbers leave 250 bytes for a recording's name and 246 for a folder's. With
  up to 9,999, they leave 249 and 244.
- Something that the player skips, at the top, has a name that the new nesting needs there, such as a
  file called `001-002`, or one called `.renest-withdrawn` when there's something to keep.
- Two recordings to be withdrawn or replaced have names that differ only in case, and the card ignores
  case.

They then exit with 1, print no buttons and move nothing. Standard error names every obstacle by its
present path on the card, or an added recording by its source's, one to a line:

    1/Thumbs.db isn't a recording: move it to the top of the card, or off it

## Known limits

- `aviso 2.mp3` sorts before `aviso.mp3`, since a space comes before a dot.
- Pins aren't remembered. A pin keeps the route that the card has when the program runs, so copying a
  recording in by hand can shift one.
- Adding a recording at the front with 0 plays can make the card a folder deeper each time. Guess its
  plays, or give `--max-depth`.
- An added recording can't choose its folder, only the recording that it follows.
- Names that only look alike, as `rasca.MP3` and `rasca.mp3` do, are different recordings.
- Keep `plan`'s table, since a killed `apply` can lose the old buttons.
- An interrupted card inside another has to be recovered by its own path, as in `renest recover card/1`.
- A folder such as `2026-2027` that holds `2026__navidad.mp3` is taken for one of the program's own. So it
  can lose its title without being listed.

## How sure it is

Each promise below is checked in one of three ways. What's **proved** holds for every input. What's
**checked on every run** is tested by the program itself, with a proof that the check is right and can't
be skipped. What's **only tested** has held on the cards that were tried, many of them drawn at random.

The proofs begin with the card as the program read it, and with the rows that it decoded from the counts
and the changes. They take Stet's libraries on trust, and are about runs that don't crash. They don't say
that a run will succeed, so which cards, changes and limits are refused is only tested. Below, you *ask
for changes* by giving a table of them, or a limit that the card is deeper than.

It hasn't been tried on a real player or a FAT card. FAT has no journal, so a card that's pulled out
during a write can be damaged in ways that no program can prevent. Keep a copy of the recordings.

### Do the recordings keep their order, and the pins their buttons?

**Checked on every run.** The new routes give each recording one position of its own, in order, and leave
none empty. Every pinned recording that's already on the card keeps its route, and no route goes deeper
than your limit. The new folders are then read back before they go to the top of the card. They have to
hold just the recordings that the card should have, in order, each at its new route and with its own name.
Each has to have its old size and time of last change, or those of its copy. The sound isn't compared, so
a file that's swapped in with the same size and time goes unnoticed, as does anything after this check.

**Proved.** The counts are accepted exactly when they have one row for each recording that the card will
have, and no other. Each recording gets its own row's plays and pin, though an added one isn't pinned yet.

**Only tested.** Decoding the cells of your tables is only tested.

### Are the printed buttons right?

**Proved.** When `routes`, `plan` or `apply` succeeds, it has printed one table, with each recording's
name, presses and buttons, in order. They're the new buttons if you ask for changes or the saving exceeds
the threshold, and otherwise the card's present ones. New buttons have the old ones beside them where they
differ, added recordings are marked `new`, and withdrawn ones come last.

`plan` and `apply` choose the same routes from the same card, counts, changes and options. `apply` prints
new buttons only after rearranging the card to them without a failure, and the present ones only if it
started no rearrangement. `routes` and `plan` print none for a card that needs `recover`.

**Only tested.** All of that, and the reading back above, relies on reading the card as the player shows
it. So the tests press the printed buttons on a model of the player, with up to 1,000 recordings, and on
cards that were nested by hand. Refusing names whose order depends on the player is tested on drawn
folders of three entries. The tables' headings and the sums on standard error are only tested too.

### Is the card rearranged only when that's worth it?

**Proved.** Unless you ask for changes, the card is rearranged only if the presses saved, less the
relearning, exceed your threshold. If you do ask, the gentle nesting is used unless the best one is
cheaper by more than that. `plan` and `apply` never answer that a card can stay as it is when it's deeper
than your limit.

**Only tested.** It isn't proved that the best nesting is the cheapest, that the gentle one changes the
fewest routes, or that a pin is given up on only if no nesting keeps it. Those are compared with a slow
model, on drawn cards of up to 80 recordings, 50 with changes and 40 with a limit, and on some fixed cards
of 80 or 120. The model and the search are both compared with every nesting of up to five recordings and
four levels.

### Are my changes made as I asked?

**Proved.** Your changes are followed from the top. An added recording goes just where its row says, only
the withdrawn ones go out of play, and the rest keep their order. A source that has the very name of a
recording on the card never goes in as another recording. Copying a source succeeds only if at least one
byte was written.

**Only tested.** Copying the sources, and refusing faulty rows and empty or unclear sources, are tested on
small cards, and the copying on real ones of up to 500 recordings too.

### Can a recording or a name be lost?

**Proved.** The program overwrites no file, and removes a folder only if it's empty. It writes and deletes
only its journal, and the files that the journal calls its copies of your sources. `routes`, `counts` and
`plan` change nothing. Nor does `apply`, on a card that it refuses for an obstacle, its changes or the
limit, apart from first recovering a rearrangement that was cut off.

A recording goes into the new folders only under its own name, with its place in front, and that reads
back as the same name. Taking the place off drops nothing but a number of up to five digits and its `__`,
and no rearrangement starts with over 99,999 recordings.

Three steps can't be skipped. Before `plan` prints new buttons or `apply` starts to rearrange, a search
for obstacles has to find none, and the folders that lose their titles are listed. Before the new routes
take effect, a check has to find each withdrawn or replaced file safely kept.

**Only tested.** What those three steps find is only tested, as is that the journal is right about which
files are copies. That's on drawn cards of four recordings, and on real ones of 300 to 1,000.

### What if a run is cut off, or meets another?

**Proved.** Requests to stop are ignored while a rearrangement or a recovery is changing the card, and
between a failed rearrangement and its recovery, though `kill -9` still stops a run. The counts and the
changes are read before a run waits for other runs on the card.

**Checked on every run.** Recovery says that the card has its old routes, or its new ones, only after
reading it back and finding recordings at just the paths that it took from the journal.

**Only tested.** The rest of recovery is only tested, including that those are the right paths, and so is
moving the checked folders to the top. On a simulated disk, with cards of three or four recordings, none
is lost to a kill, a power cut, a full or failing disk, Ctrl-C or a second run at the same time. Recovery
leaves all of the changes or none, and you're told of new routes when the disk fails. It's also tried on
cards that were refilled, littered or changed meanwhile, or that have taken paths or a damaged journal,
and on real ones of 300 and 2,000. Which signals count as requests to stop, and piping one run into
another, are only tested too.
