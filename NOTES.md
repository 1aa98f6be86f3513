# Notes

## Open questions about the spec
None.

## Rules that must always hold
1. Nobody can get back the order of my keys, even by watching my summaries change. A helper's
   figures, and the dates in their `recent` and `progress`, come from whole batches. So a session
   that completes no batch changes none of them, and setting one aside takes away only whole
   batches. This covers helpers who have neither my password nor a device key, since either one
   speaks for me.
2. A helper reads only the summaries that I chose for them, and only until I take that back.
3. A selection that I undid never counts as useful.
4. A long rest never counts as typing time. Presses while the highlight is out never add typing time
   or hide a rest. A wait with the highlight out for over 30 seconds is a rest at every speed.
5. Nobody, neither I nor a helper, is advised a faster setting unless my results in that stage
   support it: recently, in all, and without the dated sessions that I set aside. One that gave me
   fewer useful selections for each minute of lit time is never supported.
6. A session that was accepted is kept and counted once, in my entries too if it's dated. Only I can
   change my records, and all that can change in a session is whether it's set aside. A request that
   names one session never erases any.
7. With a join code set, nobody gets an account without it.
8. My own summaries don't depend on the order in which sessions were posted. Once every session is
   put back, every summary, mine or a helper's, is what it would be if none had been set aside.
9. A key taken back with a word is never a late press if the next in its place is the same.

## Other rules

### Sessions
- A session is known by its `started_at`. One with the same start and different totals gets 409.
- A session is refused if it has no press or undo, starts over an hour in the future, or has an
  unknown field, such as a letter.
- A session has at most 100,000 events, 10 MiB and 24 hours. A layout has up to 16 rows and 16
  columns, and a step takes 100 to 10,000 ms.
- A member has at most 50,000 sessions, 2,000 pairs of a setting and a stage, and 100 helpers. Past
  that, the write gets 409. Batches don't count toward her limit on entries.
- `PUT /sessions/:started_at` gets 400 for any field but `set_aside`, and 400 comes before 404.
- `DELETE /sessions` takes `{}` with any spacing, and a `?` with nothing after it. A body over 64
  KiB gets 413 and not 400. What's erased can stay in the data folder for a day.

### Counting
- An undone selection is lost to the setting and stage that it was made in, and the time and presses
  spent undoing it go to those that she was in then. An undo with nothing in its session to take
  back costs those too, so a device should keep a message and its corrections in one session.
- Undos with one `at_ms` take back a word, even if only one key was left to take. Only a press while
  the highlight is lit parts the word, but after any press the next undo counts as a press too.
- Time into a session includes rests. A wait that's cut off by the end of the session, or by a
  change of setting, has no typing time or lit time, and isn't a rest.
- A session has an entry for each setting and stage in which she pressed or undid, even if she kept
  nothing. Any such entry can be her newest, and can give its date to a batch. Undated results in a
  batch have no say in its date.

### Summaries
- `has_enough_results` in a `settings` row's `recent` is about the sum. Advice goes by each stage.
- In advice, useful selections with no lit time at all beat any rate for lit time, and tie with each
  other.
- `try_slower` makes the step a quarter longer.
- A swap needs 100 uses of the layout, and has to save a step in 20 keys. Uses of the undo key
  count, and undone selections don't.
- The first two days of the year 0 have no Monday that a date can show, so their week is 0000-01-01.

### Sharing and accounts
- The `speeds` and `keys` summaries name her current setting or layout at once, even to a helper.
- Sharing `time_into_session` also gives away `settings`, which is its sum.
- Sharing an empty list stops sharing.
- Adding a device or deleting the account needs the password once a login is ten minutes old.
- With a join code set, a `POST /join` whose `code` isn't text, or whose body can't be read, gets
  403.
