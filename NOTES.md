# Notes
## Open questions
None.

## Rules that must always hold
1. The wand never guesses. If it isn't sure of the number, it asks me to sweep again.
2. When two readings are about equally believable, I'm asked to sweep again, even if only one of them passes the check digit.
3. A number that I'm given always passes its check digit, and the check digit is never used to fill in a digit.
4. A label reads the same whichever way I sweep it.
5. A decent label reads at any ordinary hand speed, even if I speed up mid-stroke.
6. No samples, however senseless, hang or crash the wand.
7. When a sweep fails, I'm told why.
8. A decent label reads, however bright or dark it is beyond its margins.
9. A sweep across two different labels that would each read alone is refused, however differently they're lit, and at any speeds.
10. No change makes any kind of sweep misread more often.
11. A number that's pieced from several sweeps has every symbol clear in one of them, and plainly contradicted in none.
12. A confirmed attempt only gives a number that it has reached twice running, from separate sweeps.
13. Turning any of an attempt's sweeps round changes none of its answers.
14. An attempt that expects a number never gives a different one.
15. I'm only told "wrong carton" when the attempt has reached a whole number that passes its check digit and isn't the expected one.
16. A flawless label that's swept steadily gives its own number or a refusal, however blurred it is.

The owner accepts these exceptions, at the rates in README.md's limits: faltering or skipping strokes (rule 1), strokes from rest (rule 5) and poor second labels (rule 9). They aren't worth refusing more good sweeps, or doubling the time. The owner also accepts the few misreads that piecing adds (rules 1 and 10), and that sweeps across two pen-lined labels can piece together the number of one (rules 1 and 9). The warehouse has no labels with light bars.

These are accepted too, at README.md's rates: two marks on a label or one on a misprint, a crease that stays in one place, and a mix of two cartons' numbers (rule 1); a second label that's hidden by a pen line, a tear or a stroke that wouldn't read it alone (rule 9); and refusing a sudden jump in speed of double or more, a quick tremor, a coarse printer's edges or a shadow's edge on the bars (rule 5).

## Other rules
- A faint label is read if it's clear enough. Weak contrast is only given as the reason when nothing could be read.
- Under blur, a 1 or a 2 may be in doubt where the bars are paler than the rest of the label's, since a blurred 7 or 8 looks just like that.
- A label needs about three blank modules at each end. Other print, light and shadow beyond those are ignored, and so is a rest before or after the stroke.
- A label may be refused if two of those three modules are dark, or if the stroke crosses an outer guard at under half the speed of the symbol beside it. It still counts as a second label.
- A sweep is refused if its stroke seems to jerk by more than 0.3 modules and its guards don't fit either, since one pen line or tear can fake such a jerk. It still counts as a second label.
- A stroke that nearly stops or turns back in the middle of the bars is nearly always refused. It may still read if the falter is slight, or if it goes back far enough to cross the whole label again.
- A sweep that crosses the same number twice reads as that number, even in different light. It may be refused if the label is worn on one of the crossings.
- A second label that's too worn to read alone still makes a sweep ambiguous, if it's plainly another number. That holds however many labels the sweep crosses, and however few digits differ. It's enough that eight of its symbols are clear, as under three blots, and that one of those differs.
- In a sweep across more than eight labels, a poor look at one of them can make it ambiguous, even if they're all the same. That's about 5 in 100 sweeps across ten, and 3 in 10 across twenty.
- A UPC-A label reads as 13 digits that start with 0. Light bars on a dark ground aren't read, if that ground shows at both ends. Without it, they can be exactly another label's bars.
- A sweep of fewer than 95 samples, or of none, is an incomplete sweep.
- A sweep that would count in an attempt is never an incomplete sweep, even alone. It's unreadable instead. Worse damage can still look like a label's end.

### In an attempt
- A sweep that reads alone yields that number, whatever came before.
- A refused sweep counts if it shows one whole label with at least nine of its twelve symbols clear. The latest four that count are remembered, including the new one.
- A refused sweep that doesn't count gets its usual reason and changes nothing. But one across two different labels makes the attempt forget everything, including a held number.
- If a sweep that counts plainly disagrees with a remembered one about any symbol, that one and all before it are forgotten. The check digit never settles a disagreement.
- Once every symbol is clear in some remembered sweep, they yield the number that they spell, or "bad check digit". Until then, each sweep gets its usual reason. Doubts never add up, and one sweep, even repeated, yields nothing that it wouldn't alone.
- Once a number is yielded, the sweeps are forgotten. An ordinary attempt gives it at once, unless it expects another.
- A confirmed attempt holds the first number back, as "needs confirming". If the next is the same, it's given and the attempt starts afresh, still confirmed. If it differs, the answer is "ambiguous" and it's held instead. Other refusals keep the held number, apart from "wrong carton" and a sweep across two labels.
- A refused sweep doesn't count if its stroke jerks by more than 0.3 modules, since a falter can leave symbols that are clear but wrong. Nor does it if its clear symbols fit badly, or if all twelve are clear and it wasn't refused for its check digit.
- Damage can put a clean symbol beside it in doubt too. About 1 in 60 sweeps with three blotted symbols don't count for that reason.
- A symbol that's in doubt still disagrees with one that's plainly none of its choices.
- After a bad check digit the sweeps are still remembered, so a misprint keeps getting that answer.
- If the clear symbols' sets fit no first digit, they spell no number, and the sweep gets its usual reason.
- A sweep across the same damaged label twice may not count. It's taken for two labels if the damage makes one crossing plainly another number. A sweep across two isn't, if one is too poor to be noticed.

### In an attempt that expects a number
- Any other number that's yielded, from one sweep or pieced, is "wrong carton". A confirmed attempt says so at once, and doesn't hold that number.
- "Wrong carton" forgets the sweeps, and a held number too. So in a confirmed attempt, the right carton, a wrong one and the right one again still needs confirming, as rule 12 asks.
- The expected number is given as usual, so a confirmed attempt still has to reach it twice. It's expected until a new attempt is begun, whatever the answers.
- The expected number never settles a doubt or a disagreement. A misprint is "bad check digit", even if it's what was expected.
- Any 13 bytes may be expected. If they fail the check digit, or one is over 9, every number is the wrong carton.
