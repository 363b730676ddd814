# Reviews

## 2027-01-08, of fbef5b2
One minor bug. I found no lost data, panic, leak between libraries or wrong conversion.

The tablet is 200 mm, 1000 by 750 px, at 400 mm. "Badly" is 14,000 ms with three missed words.

### Bug: after a restore, phrases come back within a few sentences
- **Input.** Ada has one visit on the tablet, of 24 sentences. She takes 4,000 ms at 37 px and
  larger, and reads smaller print badly. Stop the service, copy its data, and start it on that data
  with `AFTER_RESTORE=1`. She has a second visit like the first.
- **Right answer.** No phrase comes twice in those 48 sentences. NOTES.md says that a phrase can
  come again "but not within 50 sentences", and neither it nor README.md makes an exception for a
  restore. A phrase that she remembers can be guessed in print that she can't read.
- **What it did.** 34 phrases came again, with at least one in each of the second visit's 24
  sentences. Her 24th was "My clumsy nephew won the first prize before the dance." and her 27th was
  "My favorite aunt dusted the top shelf before the dance." All 20 readers whom I tried had 33 to 36
  repeats, the nearest 2 to 5 sentences apart. With no restore, ten visits had none. No whole
  sentence came twice.

### For the owner to decide
Each of these follows the rules as they're written, or nearly, and could hurt a user. I saw them
all.
1. **A bad start can give the smallest print to more readers than README.md says.** Its limit is a
   reader who stumbles at "the only size that suits her". One who takes 4,000 ms at 74 and 93, and
   8,000 below, misses two words in each of her first two sentences. She's told 10 px, with no
   warning. So is one who needs 47 and stumbles on her first four. Should the visit warn of a bad
   start, or try large print again?
2. **A screen that's too small can still shrink her settings.** She has 93 px from the tablet, and
   takes 8,000 ms in anything smaller. A visit on a phone (68 mm, 390 by 844 px, at 300 mm) finds
   her evenly slow, and so fluent at 8 px. Her tablet's setting becomes 10 px, and the trend is
   `manages_smaller`, though her speed has halved. Rule 7 allows it.
3. **Two early stops of the timer take her settings away.** If Ada's first and fourth results on a
   new visit are sent as 1,000 ms, it ends with no size, and her settings get `no_fluent_size`. By
   then neither can be corrected. Removing the visit is the cure, but the reply doesn't suggest it.
4. **Tunnel vision can end with no size.** One who reads only 15 to 30 px well is shown 93, 59 and
   37, and nothing else. README.md gives this limit.
5. **A menu can give her print that she read badly.** With sizes of 20 and 93, a reader whose size
   is 30, and who failed twice at 93, is told 93. The last ticket settled that this gets no warning.
6. **Restoring one copy twice deals the same sentences again:** all 24 of a visit. README.md gives
   this limit.
7. **A read that began before a change of password can finish after it.** Send `GET /readers` with
   the old token, and hold back the last byte of a body. Once the password is changed and a reader
   is added, send that byte: the reply is 200, and has the new reader. That worked after 1.5
   seconds, and not after 3. A write that's held in the same way gets 401. Rule 9 gives no such
   limit.

### What I tried, on the built server
- 1,980 visits by uneven readers, on usual and extreme screens, each beside a twin whose results
  were sent wrongly and corrected (12,729 times, some with the next trial open). Their visits,
  settings and comparisons always agreed. Best speed, the source of her settings, font sizes,
  choices and `hold_within_mm` matched a model of my own.
- Odd numbers, ids, names, queries and fields; a stranger and another library; repeated and reused
  idempotency keys; 16 callers asking for trials at once; and a correction racing the next result.
- Eight kills while busy, restores, a second server on the same data, a linked data folder, one
  replaced while in use, and files cut short or missing. It kept every accepted reading, or else
  refused to start or to write.
- Data saved by the first version (d4d06b3), with a visit stopped at each of its 24 readings.
- slow/full_library.py, whose slowest request took 337 ms.
