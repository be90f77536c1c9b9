# Notes

## Open questions
- **Is a folder such as `2026-2027` mine, if it holds `2026__navidad.mp3`?** Its name covers that recording's place, so it's taken for a range that the program gave, and is replaced without being listed. It looks just like one of the program's ranges that went out of date when a recording was copied in by hand, and those mustn't be listed.

## Rules that always hold
1. My recordings stay in their order, and each that I haven't withdrawn is in play exactly once.
2. A pinned recording keeps its exact button sequence. An added one's pin holds from the next run.
3. My card is rearranged only when I ask for changes, or the counted saving exceeds my threshold. Giving a limit that the card is deeper than counts as asking for changes.
4. No recording is lost, overwritten or altered, even if the program is cut off halfway.
5. The buttons that are written out for a recording play that recording.
6. No other nesting within my limit, if I give one, would save me more than the best one, once relearning is counted.
7. If nothing changes in between, and the card can be written, `apply` gives just the buttons that `plan` showed, or refuses just as `plan` did. The exception is an interrupted card, which `plan` refuses, and `apply` recovers first and then goes on with, unless it was changed meanwhile.
8. A card that's refused for an obstacle, for its changes or for my limit is untouched, except that `apply` first recovers an interrupted one.
9. A taken path keeps hidden only what has to go there, and recovery never overwrites or loses a file.
10. However often my card is rearranged, a recording keeps the name that it has in the tables, date and all.
11. I get no buttons for a card whose order depends on how á, é, í, ó, ú, ü and ñ, or their capitals, are read.
12. Unless the saving exceeds my threshold, my changes and my limit disturb no more routes than they must.
13. The card plays each added recording just where I asked, and the rest in their old order, with every pin kept.
14. After any interruption, recovery leaves all of my changes or none, and nothing I've withdrawn or replaced is lost.
15. My source files are untouched, and the only recordings that the program deletes are its own copies.
16. When a run with my limit succeeds, none of the buttons that it gives for the card as it will be go deeper than that.
17. My changes never replace a recording that I didn't name, or put an empty file in play.
18. Recovery says that my card has its old routes, or its new ones, only if it has.
19. No name that I gave a folder is dropped unless `plan` and `apply` list it.

## Other rules
- The player starts every play on the first entry of the top folder. Next moves on by one entry, and enter plays a recording or opens a folder at its first entry. Back is in no sequence.
- The player sorts a folder by name, ignoring the case of A to Z, and the card's present order is the proper one.
- The player opens folders at any depth, unless the owner gives `--max-depth`. Like the threshold, that may be up to 2^56.
- Whether the card is deeper than the limit is judged before the changes, so a recording that's being withdrawn counts.
- The threshold is compared with the saving after relearning.
- A recording is a file with an audio extension (listed in src/names.stet). The player is taken to skip other files, names that start with a dot, and system folders such as System Volume Information.
- A card is refused if it has a link, a folder without recordings, two recordings with one name, or names whose order depends on the player, such as 2.mp3 and 10.mp3, or `cupon 10.mp3` and `cupón 2.mp3`.
- What the player skips stays where it is at the top. A name there that differs from a new folder's only in case is an obstacle just if the card's file system ignores case.
- The program works in the hidden folder `.renest`. A file of that name is an obstacle, and so is a folder at `.renest/moves.json`. Anything else that's put in it stays there. What the player skips among an interrupted run's hidden recordings goes with its folder if that's brought back, and otherwise to `.renest/leftovers-1` and so on.
- Obstacles are listed after the sums, sorted by path. A skipped folder is one obstacle, whatever it holds. A control character in a path is escaped, as in `\x0a`.
- A rearrangement puts each recording's place on the card before its name, as in `004__rasca.mp3`. That replaces any number of up to five digits and `__` that the name began with, and the tables leave it out. Leading zeros count as digits. They put `'` before a name that a spreadsheet would take for a formula, such as `-a.mp3`.
- A folder is named for the range that it holds, as in `002-005`. The owner's name for a folder follows that, for as long as some folder holds exactly the same recordings, and is dropped otherwise. Added and withdrawn recordings are left out of that comparison, and a folder with only added ones has no title. If several named folders held the same recordings and fewer folders do now, the innermost names stay. A name such as `2026-2027` is the owner's, unless it's the folder's range or covers the place of a recording in it. A number of six digits or more is never a place, so `20270101-20270131` is always the owner's.
- Folders that lose their names are listed after the sums and before anything moves, so an `apply` that then fails has listed them too. A card that's refused has none listed.
- A pin keeps the route that the card has when the program runs. So a recording that's copied in by hand, and not by `--changes`, still shifts the routes after it in its folder, pinned or not.
- The changes are CSV like the counts, and need their heading even if they have no rows. A blank row is skipped. `withdraw` and `after` take a name just as the tables give it. Of several faulty rows, one is named.
- A source whose name begins with a place is refused for being a recording's whole name even if an earlier row withdraws that recording.
- A run may withdraw every old recording, if it adds some.
- A later `add` after the same recording, or with an empty `after`, goes in front of an earlier one. To withdraw a name and add it again is to change one recording twice.
- A source may be anywhere, as with `../verano.mp3` or a full path. It has to be a plain file, or a link to one, with a name that the player would show. If it changes while it's being copied, or has been emptied by then, `apply` fails and undoes the rearrangement. A source that's itself a recording in play on the card is copied first, and then moved like any other.
- A run that only adds makes no folder in `.renest-withdrawn`. For one that withdraws or replaces, a file called `.renest-withdrawn` is an obstacle. So are two names to be kept there that differ only in case, if the card's file system ignores case.
- An added recording whose new name is too long is an obstacle, which is named by its source's path.
- Changes or a limit that can't keep the pins are refused with one name: that of the first pinned recording that no nesting within the limit can keep in place together with the pins before it.
- The counts are UTF-8 CSV, with commas or semicolons, and have exactly one row for each recording that the card will have, in any order. Plays go up to 4,294,967,295, and an empty `pinned` is no.
- Of equally cheap nestings, the best is the one that moves the fewest recordings, and then the one with the shortest routes.
- Runs on one card take turns. A run reads the counts and the changes before its turn and prints its table after it, so one can be piped into another. Ctrl-C, and other requests to stop, are ignored while the card is changing.
- If a recording is added, or changes its size or its time, while `apply` is moving the others, `apply` fails and undoes the rearrangement. So the card's file system has to keep a file's time when it's renamed.
- In recovery, a link takes a path just as a file does, and a file that can't be read counts as a different one. Taken paths are listed once each, sorted, and escaped as obstacles are.
- A journal that can't be read, or that has no moves or a path off the card, counts as damaged. If the disk itself fails to read it, the hidden recordings are listed too, but recovery goes on failing until it can be read or is deleted. If a journal only leaves some hidden recordings out, the rest are brought back, and those are listed.
- Without the journal, every file with an audio extension among the withdrawn ones is listed, even `._a.mp3`, and no copy of a source is deleted. One that hadn't got its name yet goes to the leftovers. The damaged journal is deleted once nothing is hidden. An old folder that the run had emptied stays, and the card is refused until it's refilled or removed.
- Recovery compares only the paths of the recordings in play, letter for letter, so one that's rewritten in place is no change. A link counts as a recording. Extra and missing paths are sorted together. An `apply` that undoes its own run checks the card too.
- Recovery succeeds without saying which routes the card has if it can't check them. That's when it finishes a run whose journal can't be read, or when the card itself can't be, as with a folder that has no recordings.
- Recovering an interrupted card moves nothing if that would leave two recordings with one name, as when the hidden ones have been copied back. It names each pair.
- `routes`, `counts` and `plan` refuse a card that needs `recover`.
- If a power cut leaves a recording under two names, recovery moves one to `.renest-spares` and says so. It isn't deleted, because on FAT the two may share their storage. If it's one of the program's own copies, and the run is undone, both go there.
