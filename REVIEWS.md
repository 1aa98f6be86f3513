# Reviews

## 2027-01-09, at 7122676

**I found no bug.**

### What I tried, on the built server
- **Input:** 24 forms of `started_at` in both `POST` and `PUT`, odd names for layouts and helpers,
  bad bodies, paging, the edge of each kind of rest, and sessions of 100,000 and 100,001 events.
- **Marks and upgrades:** 60 random records, each written in turn by the undated build, the
  unnumbered build and this one, with 25 marks each. `recent`, `progress` and advice agreed with a
  model of README.md, for her and for a helper. Where sessions were posted out of order, a helper
  sometimes lost more batches, as README.md says. Putting all back restored every reply.
- **Callers:** a stranger, a helper, a device key, a new password, join codes and repeats. Six
  callers posted, marked and read at once through five kills, and nothing was lost or counted twice.
- **Files:** a second server on the same folder is refused, and a linked folder works. A data file
  that's cut short is refused after a clean stop. After a kill, the server logs it and goes on with
  what's left.
- **The largest record** (50,000 sessions, 100,000 entries, 512 MB): each summary takes about 0.1 s
  at most, and erasing and leaving both work. With 12 readers at once, up to 6 replies in 216 were
  503 or 507. With four, none was.

### For the owner to decide
These are gaps that could hurt her, and I saw each one happen. The words "key", "slip", "good" and
"bad" are TICKET.md's, and the speed is 1,000 ms unless it's given.

1. **Sessions that are set aside can be what gets her advised a faster speed.** At 800 ms she has
   five bad sessions and then three good ones, and she's now on a good one at 1,000 ms. The advice
   is `keep`. Add 22 good ones at 800 ms by someone else, all set aside, and it's `more_text`, 800.
   The ticket asks that they count in all her results, but SPEC.md wants her own results to support
   a faster speed. Should they be able only to count against one?
2. **Someone else's session still steers `keys` and her current setting.** With 200 of their presses
   on row 4, column 5 set aside, she's told to move that key, which she never used. If theirs is the
   latest session, at 600 ms, her advice is `not_enough_results` until she types again. The ticket
   asks for both.
3. **Setting aside one key can hide a whole bad day from a helper.** Post a good session at 1,200
   ms, three good ones, one of a single key, and one of 50 keys and 40 slips. Set the single key
   aside. She sees a recent 12.21 a minute and `easier`, 1200. The helper sees 15.00 and `keep`, and
   nothing in that reply says that a batch is missing. This is the first open question in NOTES.md.
4. **A double press can be taken for a missed round.** 25 times, a bounce 100 ms after a key opens
   row 0, and she lets it close. If her next key is in row 1, that's 25 double presses. If it's in
   row 0, it's no double presses and 25 missed rounds, and the advice is `try_slower`. She did let
   her key go by, so this may be fair, but README.md doesn't mention it.
5. **A chase that she gives up doesn't count against a faster speed.** Ten sessions at 600 ms, each
   of 10 keys and then two minutes of missed rounds, get 600 advised over a good one at 1,000 ms. By
   the clock she got about 4 a minute, against 15.
6. **A helper's recent results can be very old.** After 49 keys and 40 slips, and one key 400 days
   later, the helper's `recent` and newest week have all 50, at 5.77 a minute. Hers is 15.00.
7. **An undo in the next session takes nothing back.** Ten keys, and ten undos in the next session,
   leave 10 useful selections. SPEC.md says that undone selections never count.
8. **A rest with the highlight running can count as typing.** With a knock every 26 s, two keys
   around a nine-minute rest took 538 s of typing, with 80 missed rounds. With no knocks, a rest of
   45 s at 3,000 ms counted in full.
9. **A new password doesn't end sharing,** so a helper who used her old one to share with themselves
   goes on reading.
10. **An empty `JOIN_CODE` lets anyone join,** as when a script fails to fill it in. It's tested as
    deliberate, but README.md doesn't say so.

Two more gaps are still there, and the owner has already closed them. A helper with a device key read
the row plus the column of three one-key sessions, in order. Three late tries at one key count as
one late press.

### What's called proved
In a scratch copy, the prover passed all three of these slips together. None is in the program.
- A new route gives any member another's session times and step speeds. Those are in the rows' keys,
  which `Private` doesn't cover.
- The helper's route refuses a summary that she has shared.
- `DELETE /helpers/:name` answers 204 and removes nothing.

README.md called the first two proved, and didn't name the third as only tested. The next commit
corrects that.
