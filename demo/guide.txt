Mouse and the Storm: what to expect

This guide lists the moments that may feel loud, bright or sudden.
Times are counted from the start of the show, which ends at 1:00.

The meadow (from 0:00)
  No surprises.

The storm (from 0:15)
  0:22 to 0:23  Suddenly brighter: Lightning
  0:24 to 0:29  Loud sound: Thunder

The rainbow (from 0:36)
  No surprises.
