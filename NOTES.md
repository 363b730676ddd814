# Notes

## Open questions
None.

## What must always hold
1. I never see the same test sentence twice, on this visit or a later one, side tests included. That
   holds after a restore too, within the limits that README.md gives.
2. I'm never told to use print that is smaller than print I really read fluently. That means that I
   have read the recommended size fluently, and not that it's the largest size that I read.
3. On each of my devices, my print looks at least as large as it did in the test: conversions round
   up to a whole pixel.
4. A trial that was interrupted doesn't count against me.
5. Only my library can see or change my records.
6. A reading that the service has accepted isn't lost, or counted twice. Only a correction changes
   it, and only while it's the latest of its visit.
7. A visit on a screen with no room for my size never shrinks or withdraws my settings, unless it
   shows that I'm fluent in print smaller than its largest.
8. My settings are always print that I read fluently, on the visit that they name. That's each
   device's `print`, and rule 10 is for a `choice` from its menu.
9. Once our password is changed, no request that finishes arriving afterwards opens our records with
   an earlier password or token. The limit is a restore, which brings back the copy's passwords and
   logins.
10. What I'm told to pick is on my device's menu and looks at least as large as my size, and I read
    its spacing and colors together, fluently, on the visit that's named.
11. If the menu has a large enough size, and a pair that I read fluently twice at my size, I get a
    choice.
12. After a correction, my visit, settings and comparisons are what they'd have been if the right
    numbers had been sent in the first place.
13. A correction changes only the time and missed words of the reading that it names. It never adds
    or removes a reading.
14. Unless I name it, a side test never changes my settings or my comparison.

## Other rules
- A reading is fluent with at most one word missed in ten, at least 40 words a minute, and at least
  80% of her best speed on that visit. She's told the very print that she read, with no margin.
- After a bad start, the first size that she gets through takes two readings that don't fall away.
  A start is judged as it went at the time, and doesn't turn bad because she reads faster later.
- The comparisons can't overturn her size, even if she fails all of their sentences.
- A library has one account, which its helpers share, and anyone may open one unless joining is
  closed. Readers have no login. A person who is registered twice counts as two readers.
- Her speed counts only the words that she read correctly, rounded down to whole words a minute. Her
  best speed is the second fastest of her accurate readings in the search for a size.
- Spacings or schemes are compared by her two speeds in each, added up. Of two rivals that tie, the
  one that was tried first wins.
- A reading time is from 1 second to 10 minutes. If the timer slipped, interrupt the trial.
- A correction discards the visit's open trial if the visit now calls for other print, or is
  complete, since her reading would count for print that she wasn't shown. If the print is the same,
  the trial stays open, even if its stage has changed. Correcting back doesn't reopen a trial.
- A correction takes the place of the numbers that were sent, and no record of those is kept.
- A sentence is sent once, and is used up even if its trial is interrupted or its visit is removed.
  So asking for a trial ignores `idempotency-key`, and discards the visit's open trial.
- Sentences are in English, and have 51 to 58 characters. Each is three stock phrases, so a phrase
  can come again in another sentence, but not within 50 sentences, even with one restore among them.
- Restores that an older build counted still skip 1,000 each. If she hasn't been dealt a sentence
  since, they skip at least 3,782 in all.
- Sizes run from 0.2 to 1.6 logMAR. A size or a spacing is skipped if the screen has no room for a
  whole sentence in it. Settings are never shrunk to fit a device.
- A visit keeps its screen and distance as they were when it began. If they were measured wrongly,
  remove the visit. Settings use each device's measurements as they are now.
- A menu's pairs are compared by the average of her speeds in whole words a minute, over all her
  readings of each at her size, fluent or not. The average isn't rounded, and a tie goes to the pair
  that she read first.
- A `choice` gets no warning, even if its size is one that she read badly.
- A menu has no effect on visits, trials or comparisons.
- Two labels are the same only if they match exactly, so "M" and "m" may share a list. Menus may
  share a name.
- Visits and trials don't expire, and a reader may have several visits under way.
- A visit has tested her size once the search for one has ended, even if she stopped before the
  comparisons. If the source of her settings found no size, she gets none, since an older visit's
  may now be too small.
- Visits are compared by how large the print looked. The trend is `needs_larger` or
  `manages_smaller` if one size is at least 40% larger than the other, and else `about_the_same`.
  It's `unknown` if either visit found no size, or if they began in different colors. It's also
  `unknown` if a visit has `may_need_larger`, unless that visit's size is already at least 40%
  larger than the other's. `words_per_minute_change` is given even if the trend is `unknown`.
- Whether a visit is a side test is settled as it starts. Side tests count toward the quota of
  visits.
- A library may have 10,000 readers, 30,000 devices, 30,000 visits and 200 menus, and a reader 50
  devices. A name or a label has up to 100 characters. Widths and distances are from 10 to 10,000
  mm, and a screen's side from 100 to 20,000 pixels.
- A login lasts 30 days. A library has at most 20, and one more ends the least recently used.
- A new password can't have a NUL, and has to fit with the library's name in a login of 4,096 bytes.
  It may be one that the library has had before, which then works again.
- What's deleted can stay in the server's files, and in replies kept for retries, for about a day.
