# Notes
## Rules that must always hold
1. The wand never guesses. If it isn't sure of the number, it asks me to sweep again.
2. When two readings are about equally believable, I'm asked to sweep again, even if only one of them passes the check digit.
3. A number that I'm given always passes its check digit, and the check digit is never used to fill in a digit.
4. A label reads the same whichever way I sweep it.
5. A decent label reads at any ordinary hand speed, even if I speed up mid-stroke.
6. No samples, however senseless, hang or crash the wand.
7. When a sweep fails, I'm told why.
8. A decent label reads, however bright or dark it is beyond its margins.
9. A sweep across two different labels that would each read alone is refused, however differently they're lit.
10. No change makes any kind of sweep misread more often.

## Other rules
- A faint label is read if it's clear enough. Weak contrast is only given as the reason when nothing could be read.
- A label needs about three blank modules at each end. Other print, light and shadow beyond those are ignored, and so is a rest before or after the stroke.
- A stroke that nearly stops or turns back in the middle of the bars is refused.
- A sweep that crosses the same number twice reads as that number, even in different light.
- A second label that's too worn to read alone still makes a sweep ambiguous, if it's plainly another number.
- A UPC-A label reads as 13 digits that start with 0. Light bars on a dark ground aren't read.
- A sweep of fewer than 95 samples, or of none, is an incomplete sweep.
