# Notes

## Open questions about the spec
- **Does the device post events as they happen?** Here it posts a whole session when that ends.
  Taking events in pieces would mean storing the order of her keys until they can't be undone.
- **Can an undo reach into an earlier session?** Here it can't, since that order is gone. An undo
  with nothing left to take back costs time and a press, and removes nothing. So a device should
  keep a message and its corrections in one session.
- **Should old results stop counting?** Here they count until she erases them all.
- **Are the thresholds right for her?** The spec gives no numbers for a long rest, a late or double
  press, or enough results. Those in README.md are guesses that no therapist has reviewed.

## Rules that must always hold
1. Nobody can get back the order of my keys, even by watching my summaries change.
2. A helper reads only the summaries that I chose for them, and only until I take that back.
3. A selection that I undid never counts as useful.
4. A long rest never counts as typing time.
5. I'm told to go faster only if my own results at that speed support it.
6. A session that was accepted is kept and counted once, and nobody else can change my records.
