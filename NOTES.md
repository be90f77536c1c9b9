# Notes

## Rules that always hold
1. Each recording that I haven't withdrawn is in play exactly once. The old ones stay in their order, and each added one plays just where I asked.
2. A pinned recording keeps its exact button sequence. An added one's pin holds from the next run.
3. My card is rearranged only when I ask for changes, or the counted saving exceeds my threshold. Giving a limit that the card is deeper than counts as asking for changes. Unless the saving exceeds my threshold, my changes and my limit disturb no more routes than they must.
4. No recording is lost, overwritten or altered, even if the program is cut off halfway. That includes my source files and what I've withdrawn or replaced, so the only recordings that the program deletes are its own copies. Recovery leaves all of my changes or none, and overwrites or loses no file. A taken path keeps hidden only what has to go there.
5. The buttons that are written out for a recording play that recording. So I get none for a card whose order depends on how á, é, í, ó, ú, ü and ñ, or their capitals, are read.
6. No other nesting within my limit, if I give one, would save me more than the best one, once relearning is counted. When a run with my limit succeeds, none of the buttons that it gives for the card as it will be go deeper than that.
7. If nothing changes in between, and the card can be written, `apply` gives just the buttons that `plan` showed, or refuses just as `plan` did. A card that's refused for an obstacle, for its changes or for my limit is untouched. The exception to both is an interrupted card, which `plan` refuses, and `apply` recovers first and then goes on with, unless it was changed meanwhile.
8. However often my card is rearranged, a recording keeps the name that it has in the tables, date and all. No title that I gave a folder is dropped unless `plan` and `apply` list it.
9. My changes never replace a recording that I didn't name, or put an empty file in play.
10. Recovery says that my card has its old routes, or its new ones, only if it has.

## Other rules

### The card
- A recording is a file with an audio extension (listed in src/names.stet). The player is taken to skip other files, names that start with a dot, and system folders such as System Volume Information. What it skips at the top stays there.
- A card is refused if it has a link, a folder without recordings, or two recordings with one name. It's also refused if two names would swap only when numbers are compared by value and accents are dropped too, as `cupon 10.mp3` and `cupón 2.mp3` would.
- Leading zeros count among the five digits that a place may have.
- A folder's name such as `2026-2027` is a title, unless it's the folder's range or covers the place of a recording in it. A number of six digits or more is never a place, so `20270101-20270131` is always a title.
- Added and withdrawn recordings are left out when deciding whether a folder holds the same recordings, and a folder with only added ones has no title. If several titled folders held the same recordings and fewer folders do now, the innermost titles stay.

### The tables and the options
- The counts and the changes are UTF-8 CSV, with commas or semicolons. The counts' rows may be in any order, plays go up to 4,294,967,295, and an empty `pinned` is no.
- The changes need their heading even if they have no rows, and a blank row is skipped. `withdraw` and `after` take a name just as the tables give it. Of several faulty rows, one is named.
- The tables put `'` before a name that a spreadsheet would take for a formula, such as `-a.mp3`.
- The threshold and the limit may be up to 2^56.
- Whether the card is deeper than the limit is judged before the changes, so a recording that's being withdrawn counts.
- Of equally cheap nestings, the best is the one that moves the fewest recordings, and then the one with the shortest routes.

### Changes
- A later `add` after the same recording, or with an empty `after`, goes in front of an earlier one. To withdraw a name and add it again is to change one recording twice.
- A run may withdraw every old recording, if it adds some. One that only adds makes no folder in `.renest-withdrawn`.
- A source may be anywhere, as with `../verano.mp3` or a full path. It has to be a plain file, or a link to one, with a name that the player would show. One that's itself a recording in play on the card is copied first, and then moved like any other.
- A source whose name begins with a place is refused for being a recording's whole name even if an earlier row withdraws that recording.

### Obstacles and lists
- A file called `.renest` is an obstacle, and so is a folder at `.renest/moves.json`. Anything else that's put in `.renest` stays there.
- A skipped name at the top that differs from a new folder's only in case is an obstacle just if the card's file system ignores case. A skipped folder is one obstacle, whatever it holds.
- Obstacles are listed after the sums. So are the folders that lose their titles, before anything moves, so an `apply` that then fails has listed them too. A card that's refused has no such folder listed.
- A list of paths is sorted, and has each taken path once. Extra and missing paths are sorted together. In every list, a control character is escaped, as in `\x0a`.

### During a run
- Runs on one card take turns. A run prints its table after its turn, so one can be piped into another.
- `apply` fails and undoes the rearrangement if a source changes while it's being copied, or has been emptied by then. It does the same if a recording is added, or changes its size or its time, while the others are moving. So the card's file system has to keep a file's time when it's renamed.

### Recovery
- `counts` refuses a card that needs `recover`, as `routes` and `plan` do.
- Recovering an interrupted card moves nothing if that would leave two recordings with one name, as when the hidden ones have been copied back. It names each pair.
- A link takes a path just as a file does, and a file that can't be read counts as a different one.
- What the player skips among the hidden recordings goes with its folder if that's brought back, and otherwise to `.renest/leftovers-1` and so on.
- A journal that can't be read, or that has no moves or a path off the card, counts as damaged. If the disk itself fails to read it, the hidden recordings are listed too, but recovery goes on failing until it can be read or is deleted. If a journal only leaves some hidden recordings out, the rest are brought back, and those are listed.
- Without the journal, every file with an audio extension among the withdrawn ones is listed, even `._a.mp3`, and no copy of a source is deleted. One that hadn't got its name yet goes to the leftovers. The damaged journal is deleted once nothing is hidden. An old folder that the run had emptied stays, and the card is refused until it's refilled or removed.
- Recovery compares only the paths of the recordings in play, letter for letter, so one that's rewritten where it is counts as no change. A link counts as a recording. An `apply` that undoes its own run checks the card too.
- Recovery succeeds without saying which routes the card has if it can't check them. That's when it finishes a run whose journal can't be read, or when the card itself can't be, as with a folder that has no recordings.
- If a power cut leaves a recording under two names, recovery moves one to `.renest-spares` and says so. It isn't deleted, because on FAT the two may share their storage. If it's one of the program's own copies, and the run is undone, both go there.
