# Reviews
## 2027-01-07
One bug was found, and it's rare. All the sweeps were simulated, and went to the release build from C. Most came from a second simulator, which isn't committed.

In the examples, a label has 11 blank modules at each end, paper at 1000, ink at 200 and no noise. Its modules count from 0 at the first bar.

### Bug: a sweep across two flawless labels can give the number of one, if the speed changes sharply
**Input.** 4006381333931 at 3 samples per module, which is 351 samples. Then 9016160261923, at 3 samples per module before its module 51 and at 9 from there on, which is 681 more. Reversed, that's a hand that speeds up threefold mid-label. Each part reads alone as its own number.

**Right answer.** `ambiguous`, by rule 9 in NOTES.md: "A sweep across two different labels that would each read alone is refused". The accepted exception is for poor second labels, and README.md says that it didn't happen with two decent ones. Neither label has any flaw, and the stroke doesn't falter, skip or start from rest.

**What it did.** `sweepcode_read` gave 4006381333931, in both directions. A confirmed attempt that expects that number gave it on the second such sweep. An attempt that expects 9016160261923 said `wrong_carton`.

**How often.** 40 of about 71,000 such pairs, with a sudden change of 2.5 to 3 times. The project's own wand shows it too, when a "decent" sweep is followed by a "lurching" one (7 in 10,000) or a "jerky" one (8 in 10,000). For example, join `make_sweep("decent", 1000709)` and `make_sweep("lurching", 5000708)`. They read alone as 5712611052754 and 9009045310434, and together as the first. Two "decent" sweeps never did it, in 12,000.

### For the owner to decide
In the first four, the samples may be just what a true label would give, so there may be no remedy.
1. **A confirmed attempt doesn't guard against a crease that stays in one place.** Leave modules 70 and 71 out of 5228783347289, and sweep it at 4 and then 6 samples per module. That gives `needs_confirming`, and then 5228783343489. Of 80,000 labels with a crease that hid 0.5 to 4 modules, 16 misread, and 11 of those were confirmed within three more sweeps. README.md said that confirming guards against creases when this limit was accepted.
2. **Two pen lines or two tears on a label misread about 1 sweep in 2,000.** Each was 1 to 3 modules wide. Of 40,000 sweeps, 4,358 read and 20 misread, so about 1 in 220 of the numbers given was wrong. The long run has only one line or tear, and the limits don't list this.
3. **A misprint with a pen line or a tear gets a number in about 1 sweep in 100** (154 of 17,830). 4068214094700 is `bad_check_digit`, but with modules 79 and 80 torn away it reads as 4068214094730.
4. **An unseen change of carton can give a number that's on neither carton.** With the ticket's blots, 4006381333931 blotted on digits 10 and 11, and then 4006381331555 blotted on 12 and 13, gives 4006381331531. The accepted limit only speaks of the earlier carton's number. This needs four differing digits, each hidden in one of the sweeps.
5. **Is a sudden change of speed "ordinary" (rule 5)?** If the speed jumps between one module and the next, a flawless label is refused 0 times in 100 at 1.5 times the speed, 2 at double, 19 at 2.5 times and 35 at triple. None misread. A label that's refused this way is often missed as a second label too: over 1 in 10 of all the pairs tried for the bug gave the first label's number that way.
6. **The edge of a shadow across the bars refuses about 13 sweeps in 100.** The shadow left 30 to 90% of the light, and none misread. README.md only warns of glare on the bars.

### Also tried, with no misread
Most of these had 1,500 sweeps.
- **Always read:** a label beside Code 128, ITF, EAN-8, an add-on or text; 1, 4, 8 and 16-bit samples; a clipped or AC-coupled sensor; a smooth tenfold change of speed; up to 600 samples per module; long noisy rests; and noiseless labels beside a lamp.
- **Read 94 times in 100 or more:** a lagging or logarithmic sensor, flicker, one wild sample, numbers of one repeated digit, and a label beside part of another.
- **Always refused:** Code 128, ITF, EAN-8 and UPC-E alone; two labels 3 to 12 modules apart, either way up and up to 16 times different in size; and a fast, dim label beside a bright one.
- **Attempts:** damage that's in the same place on every sweep, and streaks up to 12 modules wide.
- **Time:** eight new kinds of garbage and rows of labels, up to 262,144 samples. Time grew in step with length, to at most 56 ms for each 1,000 samples.
