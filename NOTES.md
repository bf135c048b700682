# Notes
## Open questions
- SPEC.md gives no numbers for "a decent label", "ordinary hand speed" or "about equally believable". I chose them, and no real wand's sweeps were at hand to check them against.

## Rules that must always hold
1. The wand never gives me the wrong number. If it isn't sure, it asks me to sweep again.
2. When two readings are about equally believable, I'm asked to sweep again, even if only one of them passes the check digit.
3. A number that I'm given always passes its check digit, and the check digit is never used to guess a digit.
4. A label reads the same whichever way I sweep it.
5. A decent label reads at any ordinary hand speed, even if I speed up mid-stroke.
6. No samples, however senseless, hang or crash the wand.
7. When a sweep fails, I'm told why.
