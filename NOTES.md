# Notes
## Open questions
None.

## Rules that must always hold
1. The wand never guesses. If it isn't sure of the number, it asks me to sweep again.
2. When two readings are about equally believable, I'm asked to sweep again, even if only one of them passes the check digit.
3. A number that I'm given always passes its check digit, and the check digit is never used to fill in a digit.
4. A label reads the same whichever way I sweep it, and turning any of an attempt's sweeps round changes none of its answers.
5. A decent label reads at any ordinary hand speed, even if I speed up mid-stroke, and however bright or dark it is beyond its margins.
6. No samples, however senseless, hang or crash the wand.
7. When a sweep fails, I'm told why.
8. A flawless label that's swept steadily gives its own number or a refusal, however blurred it is.
9. A sweep across two different labels that would each read alone is refused, however differently they're lit, and at any speeds.
10. No change makes any kind of sweep misread more often.
11. A number that's pieced from several sweeps has every symbol clear in one of them, and plainly contradicted in none.
12. A confirmed attempt only gives a number that it has reached twice running, from separate sweeps.
13. An attempt that expects a number never gives a different one.
14. I'm only told "wrong carton" when the attempt has reached a whole number that passes its check digit and isn't the expected one.

### Accepted exceptions
The owner accepts these, at the rates in README.md's limits. The warehouse has no labels with light bars.

| Rules | Exception |
|-|-|
| 1 | A stroke that falters or skips can misread, and so can a crease that stays in one place. |
| 1 | Two marks on a label can misread, and so can one on a misprint, or one with a change of speed. |
| 1 | An unseen change of carton can give a mix of the two numbers. |
| 1 and 10 | Piecing adds a few misreads. |
| 1 and 9 | Sweeps across two pen-lined labels can piece together the number of one. |
| 9 | A second label can be missed if it's poor, if it has a pen line, a tear or three blots, or if the stroke wouldn't read it alone. |
| 5 | A decent label may be refused for a stroke from rest, a false start, a sudden jump in speed of double or more, a quick tremor, a coarse printer's edges or a shadow's edge on the bars. |

## Other rules
These are the ones that neither SPEC.md nor README.md gives.

### In one sweep
- A faint label is read if it's clear enough. Weak contrast is only given as the reason when nothing could be read.
- Under blur, a 1 or a 2 may be in doubt where the bars are paler than the rest of the label's, since a blurred 7 or 8 looks just like that.
- Other print beyond a label's margins is ignored, and so is a rest before or after the stroke.
- A label may be refused if two of the three modules of a margin are dark, or if the stroke crosses an outer guard at under half the speed of the symbol beside it. It's refused if the stroke seems to jerk by more than 0.3 modules and the guards don't fit either, since one pen line or tear can fake such a jerk.
- A stroke that nearly stops or turns back in the bars may still read if the falter is slight, or if it goes back far enough to cross the whole label again.
- A second label makes a sweep ambiguous if it's plainly another number, however few digits differ and however many labels the sweep crosses. That holds even if it would be refused alone, for its wear, its margins, a slow guard or a jerk.
- A sweep that crosses the same number more than once reads as that number, even in different light. It may be refused if one crossing is worn, and is taken for two labels if the damage makes that crossing plainly another number. Past eight crossings, one poor look is enough to make it ambiguous, as in about 5 in 100 sweeps across ten, and 3 in 10 across twenty.

### In an attempt
- A refused sweep with nine clear symbols still doesn't count if its stroke jerks by more than 0.3 modules, if its clear symbols fit badly, or if all twelve are clear and it wasn't refused for its check digit. It may not count if it crosses the same damaged label twice. Damage can also put a clean symbol beside it in doubt, so about 1 in 60 sweeps with three blots don't count.
- Two sweeps disagree if some symbol has no choice that both allow, even if it's in doubt in both. Doubts never add up, and neither the check digit nor an expected number settles a doubt or a disagreement.
- If every symbol is clear but their sets fit no first digit, they spell no number, and the sweep gets its usual reason.
- After a bad check digit the sweeps are still remembered, so a misprint keeps getting that answer, even if it's what was expected.
- Once a confirmed attempt gives a number, it starts afresh and is still confirmed. Until then, a refusal that yields no number keeps the held one, unless the sweep crossed two labels.
