# Notes

## Open questions
- **How do the player's buttons work?** The spec names them and no more. We assume that the player starts on the first entry of the top folder, that next moves on by one entry, and that enter plays a recording or opens a folder at its first entry. Every play is counted from the top. So back is in no sequence, and the presses that return to the top aren't counted.
- **In what order does the player show a folder?** We assume by name, ignoring the case of A to Z. The order that the card has is taken as the proper order.
- **Is the "counted saving" before or after the cost of relearning?** We take it after. That's the stricter reading, so the saving before it exceeds the threshold too.
- **Can the player open folders at any depth?** We assume so.

## Rules that always hold
1. My recordings stay in their order, and each is on the card exactly once.
2. A pinned recording keeps its exact button sequence.
3. My card is rearranged only when the counted saving exceeds my threshold.
4. No recording is lost, overwritten or altered, even if the card is pulled out halfway.
5. The buttons that are written out for a recording play that recording.
6. No other nesting would save me more, once relearning is counted.
