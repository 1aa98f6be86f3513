# Reviews

## 2027-01-09, at 7122676

**I found no bug.**

### What I tried, on the built server
- **Input:** 24 forms of `started_at` in both `POST` and `PUT`, odd names for layouts and helpers,
  bad bodies, paging, the edge of each kind of rest, and sessions of 100,000 and 100,001 events.
- **Marks and upgrades:** 60 random records, each written in turn by the undated build, the
  unnumbered build and this one, with 25 marks each. `recent`, `progress` and advice agreed with a
  model of README.md, for her and for a helper. Where sessions were posted out of order, a helper
  sometimes lost more batches, as README.md says. Putting all back restored every reply.
- **Callers:** a stranger, a helper, a device key, a new password, join codes and repeats. Six
  callers posted, marked and read at once through five kills, and nothing was lost or counted twice.
- **Files:** a second server on the same folder is refused, and a linked folder works. A data file
  that's cut short is refused after a clean stop. After a kill, the server logs it and goes on with
  what's left.
- **The largest record** (50,000 sessions, 100,000 entries, 512 MB): each summary takes about 0.1 s
  at most, and erasing and leaving both work. With 12 readers at once, up to 6 replies in 216 were
  503 or 507. With four, none was.

### For the owner to decide
These are gaps that could hurt her, and I saw each one happen. The words "key", "slip", "good" and
"bad" are TICKET.md's, and the speed is 1,000 ms unless it's given.

1. **Sessions that are set aside can be what gets her advised a faster speed.** At 800 ms she has
   five bad sessions and then three good ones, and she's now on a good one at 1,000 ms. The advice
   is `keep`. Add 22 good ones at 800 ms by someone else, all set aside, and it's `more_text`, 800.
   The ticket asks that they count in all her results, but SPEC.md wants her own results to support
   a faster speed. Should they be able only to count against one?
2. **Someone else's session still steers `keys` and her current setting.** With 200 of their presses
   on row 4, column 5 set aside, she's told to move that key, which she never used. If theirs is the
   latest session, at 600 ms, her advice is `not_enough_results` until she types again. The ticket
   asks for both.
3. **Setting aside one key can hide a whole bad day from a helper.** Post a good session at 1,200
   ms, three good ones, one of a single key, and one of 50 keys and 40 slips. Set the single key
   aside. She sees a recent 12.21 a minute and `easier`, 1200. The helper sees 15.00 and `keep`, and
   nothing in that reply says that a batch is missing. This is the first open question in NOTES.md.
4. **A double press can be taken for a missed round.** 25 times, a bounce 100 ms after a key opens
   row 0, and she lets it close. If her next key is in row 1, that's 25 double presses. If it's in
   row 0, it's no double presses and 25 missed rounds, and the advice is `try_slower`. She did let
   her key go by, so this may be fair, but README.md doesn't mention it.
5. **A chase that she gives up doesn't count against a faster speed.** Ten sessions at 600 ms, each
   of 10 keys and then two minutes of missed rounds, get 600 advised over a good one at 1,000 ms. By
   the clock she got about 4 a minute, against 15.
6. **A helper's recent results can be very old.** After 49 keys and 40 slips, and one key 400 days
   later, the helper's `recent` and newest week have all 50, at 5.77 a minute. Hers is 15.00.
7. **An undo in the next session takes nothing back.** Ten keys, and ten undos in the next session,
   leave 10 useful selections. SPEC.md says that undone selections never count.
8. **A rest with the highlight running can count as typing.** With a knock every 26 s, two keys
   around a nine-minute rest took 538 s of typing, with 80 missed rounds. With no knocks, a rest of
   45 s at 3,000 ms counted in full.
9. **A new password doesn't end sharing,** so a helper who used her old one to share with themselves
   goes on reading.
10. **An empty `JOIN_CODE` lets anyone join,** as when a script fails to fill it in. It's tested as
    deliberate, but README.md doesn't say so.

Two more gaps are still there, and the owner has already closed them. A helper with a device key read
the row plus the column of three one-key sessions, in order. Three late tries at one key count as
one late press.

### What's called proved
In a scratch copy, the prover passed all three of these slips together. None is in the program.
- A new route gives any member another's session times and step speeds. Those are in the rows' keys,
  which `Private` doesn't cover.
- The helper's route refuses a summary that she has shared.
- `DELETE /helpers/:name` answers 204 and removes nothing.

README.md called the first two proved, and didn't name the third as only tested. The next commit
corrects that.

## 2027-01-09, second review, at 8a3cffd

**I found one bug.**

### Bug: taking back a word turns its right keys into late presses
**Input.** One session at 1,000 ms, on 5 rows and 6 columns. Every scan starts from 0 with no gaps,
and every press comes 450 ms after the row or key that she wants lights. Three times over:
1. She types (1,2) (2,1) (2,3) (3,4), as (row, column).
2. She takes the word back with one press on (4,0), sent as README.md says: four `undo` events with
   one `at_ms`.
3. She types (1,2) (2,1) (2,3) (3,1), which changes just the last key.

**The right answer** is 0 late presses, and `not_enough_results`. The first three keys were right,
since she typed them again in the same places, and (3,4) isn't next to (3,1). The program gives that
answer if she takes the same keys back one at a time.

**What it did:** `late_presses` is 6, two for each word, and the advice is `try_slower`, 1250. With
three sessions of five such words, it's 30 and `try_slower`, against 0 and `keep` for single undos.
A five-key word, (1,2) (2,1) (2,3) (2,3) (2,4), that's retyped unchanged gets four late presses. So
she's told to slow down though she was never late.

README.md's "the row or key that she chose next" could be stretched to mean the first key of the new
word, for every key of the old one. But she had already hit that key. When the owner settled that
"slips are blamed as today", the question was only about slips that are missed.

### What I tried, on the built server
- **Corrections:** words taken back at once and key by key, the undo key in different places, and
  bounces onto it.
- **The three oldest editions:** about 4,500 random sessions were recorded by each of those builds.
  Sent again to this one, with the old device key, every one got 200 and its old totals.
- **Upgrades:** 30 kills while this build started on the first build's folder lost nothing. Once
  it's written to, the first build refuses the folder and leaves it whole.
- **Requests under way** get 401 if the key is revoked, the password changed or the account deleted
  before the body ends. Replaying a share by its `Idempotency-Key` doesn't undo taking it back.
- **Bad recordings:** no letter that I put in one reached the log.
- **Storage:** when writes start to fail, she gets 507 and what was accepted is kept. With the data
  files replaced or deleted in use, she gets 503. With the whole folder swapped for a copy, one more
  post got 201 before the 503s, and wasn't in the copy.
- **Other shapes of the largest record:** 2,000 settings and stages on 16 by 16, with long names,
  over 20,000 sessions or just 50, and then with half set aside. Each summary took about 0.1 s at
  most, and erasing and leaving both worked.

### For the owner to decide
I saw each of these happen. The words are TICKET.md's, and the numbers go on from the list above.

11. **An attempt to delete one session erases them all.** `DELETE /sessions?started_at=…`, or the
    same field in a body, gets 204 and erases everything, even if no session has that start. Other
    writes refuse a field that they don't know. `DELETE /sessions/:started_at` safely gets 405.
12. **The worse she types, the longer a helper is told that all is well,** since only useful
    selections fill a batch. After a good session, post seven days of seven keys, each first missed
    by a late press. She sees 49 late presses and `try_slower`, and the helper sees none and `keep`.
    After a good session and 350 slips, the helper still sees 15.00 a minute and nothing undone.
13. **She's told `keep` while she gets no text at all.** After those 350 slips, her own `recent` is
    0.00 a minute. No slip was late, and there's no other setting to compare.
14. **An undo key in row 0 brings late presses that she didn't make.** With it at (0,0), and every
    press at 450 ms, 25 times she types (1,2) (1,3), undoes them singly, and types (3,3). That's 25
    late presses and `try_slower`. It fits README.md, which warns only of undercounting.
15. **A late press is missed if she also retypes the keys before it.** 25 times she types (1,2),
    hits (2,4) 80 ms after (2,3) went by, takes both back, and types (1,2) (2,3). That's no late
    presses, whether she undoes them at once or singly. README.md doesn't list this case.
16. **Advice can go round in a circle.** Take a good session at each of 1,000, 950 and 902 ms, with
    0, 19 and 40 extra presses while the highlight is out. On 1,000 she's advised 950, on 950 she's
    advised 902, and on 902 she's advised 1,000 as `easier`.
17. **A session that's sent again with its start 1 ms off counts twice,** though the two overlap.
    A copy of 60 keys at 800 ms made them enough results, and turned `keep` into `more_text`, 800.
18. **A therapist who joins with an email address can never be shared with.** `kim@clinic.org` can
    join, but `PUT /helpers/kim@clinic.org` gets a bare 404, and a name can't be changed. NOTES.md
    has this, but README.md doesn't, and joining gives no warning.
19. **Erasing and sending most sessions again gives away the one that's left out.** A helper saw a
    batch of one key and 50 more take 208,000 ms, and then the 50 alone take 200,000. So that key's
    row and column add up to 7.
