# Notes

## Open questions
- **Should accents and numbers together be refused?** `cupon 10.mp3` and `cupón 2.mp3` swap places only on a player that both reads ó as o and compares numbers by value. We refuse them, under rule 11, just as we do `cupon 10.mp3` and `cupon 2.mp3`.

## Rules that always hold
1. My recordings stay in their order, and each is on the card exactly once.
2. A pinned recording keeps its exact button sequence.
3. My card is rearranged only when the counted saving exceeds my threshold.
4. No recording is lost, overwritten or altered, even if the program is cut off halfway.
5. The buttons that are written out for a recording play that recording.
6. No other nesting would save me more, once relearning is counted.
7. If nothing changes in between, and the card can be written, `apply` gives just the buttons that `plan` showed, or refuses just as `plan` did. The exception is an interrupted card, which `plan` refuses, and `apply` recovers first and then goes on with.
8. A card that's refused for an obstacle is untouched, except that `apply` first recovers an interrupted one.
9. A taken path keeps hidden only what has to go there, and recovery never overwrites or loses a file.
10. However often my card is rearranged, a recording keeps the name that it has in the tables, date and all.
11. I get no buttons for a card whose order depends on how á, é, í, ó, ú, ü and ñ, or their capitals, are read.

## Other rules
- The player starts every play on the first entry of the top folder. Next moves on by one entry, and enter plays a recording or opens a folder at its first entry. Back is in no sequence.
- The player sorts a folder by name, ignoring the case of A to Z, and the card's present order is the proper one.
- The player opens folders at any depth, unless the owner says otherwise.
- The threshold is compared with the saving after relearning.
- A recording is a file with an audio extension (listed in src/names.stet). The player is taken to skip other files, names that start with a dot, and system folders such as System Volume Information.
- A card is refused if it has a link, a folder without recordings, two recordings with one name, or names whose order depends on the player, such as 2.mp3 and 10.mp3.
- What the player skips stays where it is at the top. A name there that differs from a new folder's only in case is an obstacle just if the card's file system ignores case.
- The program works in the hidden folder `.renest`. A file of that name is an obstacle, and so is a folder at `.renest/moves.json`. Anything else that's put in it stays there. What the player skips among an interrupted run's hidden recordings goes with its folder if that's brought back, and otherwise to `.renest/leftovers-1` and so on.
- Obstacles are listed after the sums, sorted by path. A skipped folder is one obstacle, whatever it holds. A control character in a path is escaped, as in `\x0a`.
- A rearrangement puts each recording's place on the card before its name, as in `004__rasca.mp3`. That replaces any number of up to five digits and `__` that the name began with, and the tables leave it out. Leading zeros count as digits. They put `'` before a name that a spreadsheet would take for a formula, such as `-a.mp3`.
- A folder is named for the range that it holds, as in `002-005`. The owner's name for a folder follows that, for as long as some folder holds exactly the same recordings, and is dropped otherwise. If several named folders held the same recordings and fewer folders do now, the innermost names stay. A name such as `2026-2027` is the owner's, unless it's the folder's range or covers the place of a recording in it. A number of six digits or more is never a place, so `20270101-20270131` is always the owner's.
- To add a recording, name it so that it sorts into its place, and give it a row. That shifts the routes after it in its folder. A pin keeps the route that the card has when the program runs.
- The counts are UTF-8 CSV, with commas or semicolons, and have exactly one row for each recording, in any order. Plays go up to 4,294,967,295, and an empty `pinned` is no.
- Of equally cheap nestings, the one that moves the fewest recordings wins, and then the one with the shortest routes.
- Runs on one card take turns. A run reads the counts before its turn and prints its table after it, so one can be piped into another. Ctrl-C, and other requests to stop, are ignored while the card is changing.
- If a recording is added, or changes its size or its time, while `apply` is moving the others, `apply` fails and undoes the rearrangement. So the card's file system has to keep a file's time when it's renamed.
- In recovery, a link takes a path just as a file does, and a file that can't be read counts as a different one. Taken paths are listed once each, sorted, and escaped as obstacles are.
- Recovering an interrupted card moves nothing if that would leave two recordings with one name, as when the hidden ones have been copied back. It names each pair.
- `routes`, `counts` and `plan` refuse a card that needs `recover`.
- If a power cut leaves a recording under two names, recovery moves one to `.renest-spares` and says so. It isn't deleted, because on FAT the two may share their storage.
