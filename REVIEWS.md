# Reviews

## 2027-01-08, of fbef5b2
One minor bug. I found no lost data, panic, leak between libraries or wrong conversion.

The tablet is 200 mm, 1000 by 750 px, at 400 mm. "Badly" is 14,000 ms with three missed words.

### Bug: after a restore, phrases come back within a few sentences
- **Input.** Ada has one visit on the tablet, of 24 sentences. She takes 4,000 ms at 37 px and
  larger, and reads smaller print badly. Stop the service, copy its data, and start it on that data
  with `AFTER_RESTORE=1`. She has a second visit like the first.
- **Right answer.** No phrase comes twice in those 48 sentences. NOTES.md says that a phrase can
  come again "but not within 50 sentences", and neither it nor README.md makes an exception for a
  restore. A phrase that she remembers can be guessed in print that she can't read.
- **What it did.** 34 phrases came again, with at least one in each of the second visit's 24
  sentences. Her 24th was "My clumsy nephew won the first prize before the dance." and her 27th was
  "My favorite aunt dusted the top shelf before the dance." All 20 readers whom I tried had 33 to 36
  repeats, the nearest 2 to 5 sentences apart. With no restore, ten visits had none. No whole
  sentence came twice.

### For the owner to decide
Each of these follows the rules as they're written, or nearly, and could hurt a user. I saw them
all.
1. **A bad start can give the smallest print to more readers than README.md says.** Its limit is a
   reader who stumbles at "the only size that suits her". One who takes 4,000 ms at 74 and 93, and
   8,000 below, misses two words in each of her first two sentences. She's told 10 px, with no
   warning. So is one who needs 47 and stumbles on her first four. Should the visit warn of a bad
   start, or try large print again?
2. **A screen that's too small can still shrink her settings.** She has 93 px from the tablet, and
   takes 8,000 ms in anything smaller. A visit on a phone (68 mm, 390 by 844 px, at 300 mm) finds
   her evenly slow, and so fluent at 8 px. Her tablet's setting becomes 10 px, and the trend is
   `manages_smaller`, though her speed has halved. Rule 7 allows it.
3. **Two early stops of the timer take her settings away.** If Ada's first and fourth results on a
   new visit are sent as 1,000 ms, it ends with no size, and her settings get `no_fluent_size`. By
   then neither can be corrected. Removing the visit is the cure, but the reply doesn't suggest it.
4. **Tunnel vision can end with no size.** One who reads only 15 to 30 px well is shown 93, 59 and
   37, and nothing else. README.md gives this limit.
5. **A menu can give her print that she read badly.** With sizes of 20 and 93, a reader whose size
   is 30, and who failed twice at 93, is told 93. The last ticket settled that this gets no warning.
6. **Restoring one copy twice deals the same sentences again:** all 24 of a visit. README.md gives
   this limit.
7. **A read that began before a change of password can finish after it.** Send `GET /readers` with
   the old token, and hold back the last byte of a body. Once the password is changed and a reader
   is added, send that byte: the reply is 200, and has the new reader. That worked after 1.5
   seconds, and not after 3. A write that's held in the same way gets 401. Rule 9 gives no such
   limit.

### What I tried, on the built server
- 1,980 visits by uneven readers, on usual and extreme screens, each beside a twin whose results
  were sent wrongly and corrected (12,729 times, some with the next trial open). Their visits,
  settings and comparisons always agreed. Best speed, the source of her settings, font sizes,
  choices and `hold_within_mm` matched a model of my own.
- Odd numbers, ids, names, queries and fields; a stranger and another library; repeated and reused
  idempotency keys; 16 callers asking for trials at once; and a correction racing the next result.
- Eight kills while busy, restores, a second server on the same data, a linked data folder, one
  replaced while in use, and files cut short or missing. It kept every accepted reading, or else
  refused to start or to write.
- Data saved by the first version (d4d06b3), with a visit stopped at each of its 24 readings.
- slow/full_library.py, whose slowest request took 337 ms.

## 2027-01-08, a second review, of a370116
No new bug. The code is as it was in the review above, so its bug and its gaps are still open. The
tablet and "badly" are as they are there, and a good reading takes 4,000 ms.

### For the owner to decide
Each of these follows the rules as they're written, and could hurt a user. I saw them all.
1. **README.md's advice for `no_fluent_look` can take away the settings of all her devices.** Ada
   has 37 px in `black_on_white`. Her e-reader's menu has only `brown_on_cream`, so the helper
   starts a visit in those colors, as advised, and that visit takes over. Removing it is the cure,
   but the advice doesn't say so.
   - If she reads that scheme badly at every size, her settings get 409 `no_fluent_size`, even for
     the tablet. The advice is then to "use another device", and she has settings for none.
   - If she needs 74 px in it, her tablet's setting becomes 74 px in `brown_on_cream`. Her
     comparison says `needs_larger`, at 200%, though her sight hasn't changed. Should visits that
     began in different colors have a trend?
2. **A reader who tires is kept longest, and is told the largest print.** She can read 15 px, and
   takes 120 ms longer with each sentence, starting from 4,000. On the way up she's too slow for her
   early best at every size, so she reads each twice. After 39 sentences she's told 93 px, from her
   first three, with `may_need_larger`. At 80 ms a sentence she's told 15 px.
3. **`AFTER_RESTORE=1` in a restart loop uses up every reader's sentences.** A start that fails
   because the port is in use still skips 1,000. I ran 227 such starts in about a second, and her
   next trial then got 409 `no_sentences_left`. Only another restore undoes that. README.md says to
   leave the variable out after one start, but a supervisor that retries wouldn't.
4. **A stranger can stop every library from starting a visit.** Anyone may join, and the quotas are
   for each library. With `STET_MEMORY` at 256 MiB, 35 accounts full of menus, and then some
   readers, filled it in 5 seconds. Another library's new readers and visits got 507, even after a
   restart. Its logins, settings and visit under way still worked. README.md gives the operator no
   way to close joining or to remove an account.
5. **Rounding can decide whether she keeps settings that she can no longer read.** She has 100 px on
   a monitor (530 mm, 1920 by 1080 px, at 593 mm), which is 94 on the tablet. On a later visit she
   reads all of the tablet's print badly, from 93 down. She's still told 94 px, with no warning, as
   rule 7 asks. If the monitor was at 594 mm, her settings get `no_fluent_size`.
6. **"Test her again on a larger screen" can't help at the top of the chart.** With that monitor at
   400 mm, a reader who needs 168 px gets `may_need_larger`. That's 1.6 logMAR, and no screen is
   given more.

### What I tried
On the built server:
- README.md's commands, just as they're written.
- 3,000 erratic visits on five screens, with times at the edges of "fluent". All ended, within 44
  sentences, and none ended with no size after she was fluent twice in one print. Also readers who
  warm up, tire, tie or are very slow.
- One reader's whole deck. All 226,981 sentences differed, and phrases were at least 58 apart.
- A library with 30,000 visits, nearly all complete: settings, a kill and a restart, and removing a
  reader or the account. No request that I timed took over 60 ms.
- Paging while visits are added and removed, another library's cursor, joining under a closed
  library's name, a 21st login before and after a restart, and odd names and passwords.
- Backups made in three ways, and other values of `AFTER_RESTORE`. The log had no reader's name,
  token, password or sentence that I looked for.

In scenes that I didn't commit:
- The clock set back 400 days between two visits, and forward ten years; a login's 30 days; and a
  full disk during a trial. Visits kept their order, and the retried result counted once.
- Deleted names left the files within 4 hours, or 32 if a reply was kept for a retry.
