# Notes

## Open questions
None.

## What must always hold
1. I never see the same test sentence twice, on this visit or a later one, side tests included. That
   holds after a restore too, within the limits that README.md gives.
2. The `print` in my settings is print that I really read fluently, on the visit that they name.
   It's never smaller than that and has no margin, and it needn't be the largest size that I read.
3. On each of my devices, my print looks at least as large as it did in the test: conversions round
   up to a whole pixel.
4. A trial that was interrupted doesn't count against me.
5. A reading that the service has accepted isn't lost, or counted twice. Only a correction changes
   it, only in its time and missed words, and only while it's the latest of its visit. My visit,
   settings and comparisons are then what they'd have been if the right numbers had been sent first.
6. A visit on a screen with no room for my size never shrinks or withdraws my settings, unless it
   shows that I'm fluent in print smaller than its largest.
7. Unless I name it, a side test never changes my settings or my comparison.
8. A `choice` is on my device's menu and looks at least as large as my size, and I read its spacing
   and colors together, fluently twice at my size, on the visit that's named. I get one whenever the
   menu has such a size and such a pair.
9. Only my library can see or change my records.
10. Once our password is changed, no request that finishes arriving afterwards opens our records
    with an earlier password or token. The limit is a restore, which brings back the copy's
    passwords and logins.

## Other rules
### Visits
- Her speed counts only the words that she read correctly, rounded down to whole words a minute. Her
  best speed is the second fastest of her accurate readings in that visit's search for a size.
- A reading time is from 1 second to 10 minutes.
- Sizes run from 0.2 to 1.6 logMAR. A size or a spacing is skipped if the screen has no room for a
  whole sentence in it.
- A start is judged as it went at the time, and doesn't turn bad because she reads faster later.
- Spacings or schemes are compared by her two speeds in each, added up. Of two rivals that tie, the
  one that was tried first wins. Neither stage can overturn her size, even if she fails all of its
  sentences.
- A visit keeps its screen and distance as they were when it began. If they were measured wrongly,
  remove the visit.
- Visits and trials don't expire, and a reader may have several visits under way.
- A correction leaves the open trial open if its print is the same, even if its stage has changed.
  Correcting back doesn't reopen a trial that was discarded.
- No record is kept of the numbers that a correction replaces.

### Sentences
- Sentences are in English, and have 51 to 58 characters.
- A sentence is sent once, and is used up even if its trial is interrupted or its visit is removed.
  So asking for a trial ignores `idempotency-key`, and discards the visit's open trial.
- Restores that an older build counted skip 1,000 each. If she hasn't been dealt a sentence since,
  they skip at least 3,782 in all.

### Settings
- A visit has tested her size once the search for one has ended, even if she stopped before the
  spacings and schemes. If the source of her settings found no size, she gets none, since an older
  visit's may now be too small.
- Settings use each device's measurements as they are now, and are never shrunk to fit it.
- A menu's pairs are compared by the average of her speeds in whole words a minute, over all her
  readings of each at her size, fluent or not. The average isn't rounded, and a tie goes to the pair
  that she read first.

### Libraries and their records
- Readers have no login. A person who is registered twice counts as two readers.
- A library may have 10,000 readers, 30,000 devices, 200 menus and 30,000 visits, side tests
  included. A reader may have 50 devices.
- A name or a label has up to 100 characters. Widths and distances are from 10 to 10,000 mm, and a
  screen's side from 100 to 20,000 pixels.
- Two labels are the same only if they match exactly, so "M" and "m" may share a list. Menus may
  share a name.
- A login lasts 30 days. A library has at most 20, and one more ends the least recently used.
- A new password can't have a NUL, and has to fit with the library's name in a login of 4,096 bytes.
  It may be one that the library has had before, which then works again.
- What's deleted can stay in the server's files, and in replies kept for retries, for about a day.
