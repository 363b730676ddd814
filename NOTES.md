# Notes

## Open questions
- **"Never smaller than one she actually read fluently"** is taken to mean that she has read the
  recommended size fluently, and not that it is the largest size that she read. The other reading
  would always recommend the print that a visit starts with.
- **What is "fluent"?** The spec doesn't say. Here it is at most one word missed in ten, at least 40
  words a minute, and at least 80% of her own best speed on that visit. A low-vision specialist
  should confirm those numbers.
- **Should there be a margin?** The recommendation is the very print that she read, with nothing
  added for long reading or tired eyes.
- **Who signs in?** A library has one account, which its helpers share, and anyone may open one.
  Readers have no login. A person who is registered twice counts as two readers.

## What must always hold
1. I never see the same test sentence twice, on this visit or a later one.
2. I'm never told to use print that is smaller than print I really read fluently.
3. On each of my devices, my print looks at least as large as it did in the test: conversions round
   up to a whole pixel.
4. A trial that was interrupted doesn't count against me.
5. Only my library can see or change my records.
6. A reading that the service has accepted isn't lost, or counted twice.
