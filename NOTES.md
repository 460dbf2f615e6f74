# Notes

## Open questions
- Is a signal that's exactly at the threshold usable? The spec says "above", so it isn't.
- What form do the maps come in? The spec doesn't say. They're PGM pictures here, so a signal is a
  whole number from 0 to 65,535, and dBm have to be shifted into that range first.
- Can a mast be full? The spec gives no capacity, so a mast takes every patch where it's the
  strongest one working.

## Rules that must always hold
1. Each patch goes to its strongest working mast above the threshold, and a tie goes to the lower
   mast number.
2. The masts' loads plus the people without service add up to the whole crowd.
3. A failed mast carries nobody.
4. A drawing never shows ground as served when it isn't, and it agrees with the loads.
5. Loads come from the tree alone, without a look at the map.
6. A damaged map or pack is refused, and never turned into an answer.
7. Writing a pack or a picture never destroys an input, and never leaves half a file.
