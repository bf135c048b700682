# Notes
## Open questions
**Should the wand refuse more good sweeps, to misread fewer strokes that falter?** A stroke that nearly stops or turns back is meant to be refused, but about 1 in 5,000 gives a wrong number, and about 1 in 2,000 if it turns back abruptly. So does about 1 in 2,500 that skips a few modules, as over a crease. That falls short of rule 1. Nothing has been changed, since each remedy costs something that's also been asked for:
- Asking a jerky stroke for a wider lead would stop about 7 in 10 of the gentler ones. It would also refuse about 5% of the jerky sweeps and 7% of the blurred ones that read today.
- Most of the abrupt ones take a wide space in the bars for a margin. Needing five blank modules before any other print should stop those, but labels with three or four would be refused. No reader can have both: 5919484604176, with a turn back of 3.5 modules, gives exactly the bars of 5919484660417, four blank modules and some other print.

**Is it worth twice the time to miss fewer second labels?** A label that only just reads alone can go unnoticed beside a good one, which falls short of rule 9. README.md has the rates. Beside another label it's seen through slightly different filters, or from its other end. Also searching each sweep from its other end would double a read's time, and stop about a quarter of the blurred misses and two thirds of the gouged ones.

**Is it acceptable that a stroke from rest is refused more often?** About 2 in 100 decent sweeps are, if the hand starts and stops 4 to 12 modules from the bars, which falls short of rule 5. A lurch within the end symbol would give nearly the same samples with another digit, so rule 2 has been put first.

**Does the warehouse have labels with light bars?** With under half a module of dark ground at one end, a few that repeat a digit many times are read as other numbers. If there are any such labels, the wand would have to ask for wider margins, or learn to read them.

## Rules that must always hold
1. The wand never guesses. If it isn't sure of the number, it asks me to sweep again.
2. When two readings are about equally believable, I'm asked to sweep again, even if only one of them passes the check digit.
3. A number that I'm given always passes its check digit, and the check digit is never used to fill in a digit.
4. A label reads the same whichever way I sweep it.
5. A decent label reads at any ordinary hand speed, even if I speed up mid-stroke.
6. No samples, however senseless, hang or crash the wand.
7. When a sweep fails, I'm told why.
8. A decent label reads, however bright or dark it is beyond its margins.
9. A sweep across two different labels that would each read alone is refused, however differently they're lit.
10. No change makes any kind of sweep misread more often.

## Other rules
- A faint label is read if it's clear enough. Weak contrast is only given as the reason when nothing could be read.
- A label needs about three blank modules at each end. Other print, light and shadow beyond those are ignored, and so is a rest before or after the stroke.
- A label may be refused if two of those three modules are dark, or if the stroke crosses an outer guard at under half the speed of the symbol beside it. It still counts as a second label.
- A stroke that nearly stops or turns back in the middle of the bars is refused, though see the question above. It may still read if the falter is slight, or if it goes back far enough to cross the whole label again.
- A sweep that crosses the same number twice reads as that number, even in different light. It may be refused if the label is worn on one of the crossings.
- A second label that's too worn to read alone still makes a sweep ambiguous, if it's plainly another number. That holds however many labels the sweep crosses, and however few digits differ.
- In a sweep across more than eight labels, a poor look at one of them can make it ambiguous, even if they're all the same. That's about 3 in 100 sweeps across ten, and 1 in 4 across twenty.
- A UPC-A label reads as 13 digits that start with 0. Light bars on a dark ground aren't read, if that ground shows at both ends. Without it, they can be exactly another label's bars.
- A sweep of fewer than 95 samples, or of none, is an incomplete sweep.
