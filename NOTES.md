# Notes
## Open question
**Should the wand refuse more good sweeps, to misread fewer strokes that falter?** A stroke that nearly stops or turns back is meant to be refused, but about 1 in 5,000 gives a wrong number, and about 1 in 2,000 if it turns back abruptly. That falls short of rule 1. Nothing has been changed, since each remedy costs something that's also been asked for:
- Asking a jerky stroke for a wider lead would stop about 7 in 10 of the gentler ones. It would also refuse about 5% of the jerky sweeps and 7% of the blurred ones that read today.
- Most of the abrupt ones take a wide space in the bars for a margin. Needing five blank modules before any other print should stop those, but labels with three or four would be refused. No reader can have both: 5919484604176, with a turn back of 3.5 modules, gives exactly the bars of 5919484660417, four blank modules and some other print.

## Rules that must always hold
1. The wand never guesses. If it isn't sure of the number, it asks me to sweep again.
2. When two readings are about equally believable, I'm asked to sweep again, even if only one of them passes the check digit.
3. A number that I'm given always passes its check digit, and the check digit is never used to fill in a digit.
4. A label reads the same whichever way I sweep it.
5. A decent label reads at any ordinary hand speed, even if I speed up mid-stroke.
6. No samples, however senseless, hang or crash the wand.
7. When a sweep fails, I'm told why.
8. A decent label reads, however bright or dark it is beyond its margins.
9. A sweep across two different labels that would each read alone is refused, however differently they're lit.
10. No change makes any kind of sweep misread more often.

## Other rules
- A faint label is read if it's clear enough. Weak contrast is only given as the reason when nothing could be read.
- A label needs about three blank modules at each end. Other print, light and shadow beyond those are ignored, and so is a rest before or after the stroke.
- A label may be refused if two of those three modules are dark, or if the stroke crosses an outer guard at under half the speed of the symbol beside it. It still counts as a second label.
- A stroke that nearly stops or turns back in the middle of the bars is refused, though see the question above. It may still read if the falter is slight, or if it goes back far enough to cross the whole label again.
- A sweep that crosses the same number twice reads as that number, even in different light.
- A second label that's too worn to read alone still makes a sweep ambiguous, if it's plainly another number. That holds however many labels the sweep crosses.
- In a sweep across more than eight labels, a poor look at one of them can make it ambiguous, even if they're all the same.
- A UPC-A label reads as 13 digits that start with 0. Light bars on a dark ground aren't read, if that ground shows at both ends. Without it, they can be exactly another label's bars.
- A sweep of fewer than 95 samples, or of none, is an incomplete sweep.
