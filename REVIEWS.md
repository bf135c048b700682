# Reviews
## 2027-01-07
One bug was found, and it's rare. All the sweeps were simulated, and went to the release build from C. Most came from a second simulator, which isn't committed.

In the examples, a label has 11 blank modules at each end, paper at 1000, ink at 200 and no noise. Its modules count from 0 at the first bar.

### Bug: a sweep across two flawless labels can give the number of one, if the speed changes sharply
**Input.** 4006381333931 at 3 samples per module, which is 351 samples. Then 9016160261923, at 3 samples per module before its module 51 and at 9 from there on, which is 681 more. Reversed, that's a hand that speeds up threefold mid-label. Each part reads alone as its own number.

**Right answer.** `ambiguous`, by rule 9 in NOTES.md: "A sweep across two different labels that would each read alone is refused". The accepted exception is for poor second labels, and README.md says that it didn't happen with two decent ones. Neither label has any flaw, and the stroke doesn't falter, skip or start from rest.

**What it did.** `sweepcode_read` gave 4006381333931, in both directions. A confirmed attempt that expects that number gave it on the second such sweep. An attempt that expects 9016160261923 said `wrong_carton`.

**How often.** 40 of about 71,000 such pairs, with a sudden change of 2.5 to 3 times. The project's own wand shows it too, when a "decent" sweep is followed by a "lurching" one (7 in 10,000) or a "jerky" one (8 in 10,000). For example, join `make_sweep("decent", 1000709)` and `make_sweep("lurching", 5000708)`. They read alone as 5712611052754 and 9009045310434, and together as the first. Two "decent" sweeps never did it, in 12,000.

### For the owner to decide
In the first four, the samples may be just what a true label would give, so there may be no remedy.
1. **A confirmed attempt doesn't guard against a crease that stays in one place.** Leave modules 70 and 71 out of 5228783347289, and sweep it at 4 and then 6 samples per module. That gives `needs_confirming`, and then 5228783343489. Of 80,000 labels with a crease that hid 0.5 to 4 modules, 16 misread, and 11 of those were confirmed within three more sweeps. README.md said that confirming guards against creases when this limit was accepted.
2. **Two pen lines or two tears on a label misread about 1 sweep in 2,000.** Each was 1 to 3 modules wide. Of 40,000 sweeps, 4,358 read and 20 misread, so about 1 in 220 of the numbers given was wrong. The long run has only one line or tear, and the limits don't list this.
3. **A misprint with a pen line or a tear gets a number in about 1 sweep in 100** (154 of 17,830). 4068214094700 is `bad_check_digit`, but with modules 79 and 80 torn away it reads as 4068214094730.
4. **An unseen change of carton can give a number that's on neither carton.** With the ticket's blots, 4006381333931 blotted on digits 10 and 11, and then 4006381331555 blotted on 12 and 13, gives 4006381331531. The accepted limit only speaks of the earlier carton's number. This needs four differing digits, each hidden in one of the sweeps.
5. **Is a sudden change of speed "ordinary" (rule 5)?** If the speed jumps between one module and the next, a flawless label is refused 0 times in 100 at 1.5 times the speed, 2 at double, 19 at 2.5 times and 35 at triple. None misread. A label that's refused this way is often missed as a second label too: over 1 in 10 of all the pairs tried for the bug gave the first label's number that way.
6. **The edge of a shadow across the bars refuses about 13 sweeps in 100.** The shadow left 30 to 90% of the light, and none misread. README.md only warns of glare on the bars.

### Also tried, with no misread
Most of these had 1,500 sweeps.
- **Always read:** a label beside Code 128, ITF, EAN-8, an add-on or text; 1, 4, 8 and 16-bit samples; a clipped or AC-coupled sensor; a smooth tenfold change of speed; up to 600 samples per module; long noisy rests; and noiseless labels beside a lamp.
- **Read 94 times in 100 or more:** a lagging or logarithmic sensor, flicker, one wild sample, numbers of one repeated digit, and a label beside part of another.
- **Always refused:** Code 128, ITF, EAN-8 and UPC-E alone; two labels 3 to 12 modules apart, either way up and up to 16 times different in size; and a fast, dim label beside a bright one.
- **Attempts:** damage that's in the same place on every sweep, and streaks up to 12 modules wide.
- **Time:** eight new kinds of garbage and rows of labels, up to 262,144 samples. Time grew in step with length, to at most 56 ms for each 1,000 samples.

## 2027-01-07, second review
This looked where the first didn't, and found two more bugs. All the sweeps were simulated, and went to the release build from C. The examples have the margins and levels that are given above, and 4 samples per module.

### Bug 1: under blur, a flawless label that ends in three 7s or 8s can read as another number
**Input.** 4006381098878 at a steady speed, with a Gaussian blur whose standard deviation is 0.7 modules. Each of the 468 samples is the blurred brightness at its middle, rounded. That's within the project's own "blurred" kind, which has 0.45 to 0.75.

**Right answer.** 4006381098878, or a refusal, by rule 1: "The wand never guesses". None of the accepted exceptions applies, since there's one label, with no damage or noise, and the stroke is steady. Nor are these the samples of the other number. A steady sweep of that, at any blur from 0.4 to 1.08, differs somewhere by nearly half the contrast.

**What it did.** `sweepcode_read` gave 4006381098212. A confirmed attempt gave it too, on a second sweep in the other direction. An attempt that expects the label's own number said `wrong_carton`. It's the same at a blur of 0.68 or 0.69. At 0.5 the label reads, and at 0.65 or 0.71 it's refused.

**How often.** In the last three digits, each 7 is read as 1 and each 8 as 2, which always passes the check digit. 8 numbers in 1,000 end that way, so the long run's random numbers hide it, but it keeps happening to the same products. These are from the project's own wand, with `make_retry("blurred", …)`:

| Labels | Sweeps | Read | Misread |
|-|-:|-:|-:|
| Any that end in three 7s or 8s | 20,000 | 7,849 | 29 |
| Any that end in 18888 | 8,000 | 2,605 | 48 |
| 8782112218888 | 5,000 | 1,521 | 94 |

So 1 in 17 of the numbers given for that last label was wrong. For example, seed 123471 gives 8782112218222. Of 2,000 confirmed attempts at it, each with up to four different sweeps, 7 gave a wrong number. With its bars 0.15 modules too thin, a blur of 0.54 is enough. Labels with those endings never misread in 20,000 "decent" sweeps, or in 10,000 "noisy" or "glaring" ones. Nor did three 7s or 8s at three other places, in 10,000 "blurred" sweeps each.

### Bug 2: a second label with three blots goes unnoticed, though its other nine symbols are clear
**Input.** One steady sweep of 936 samples: 5901234123457 with the ticket's blots on digits 3, 6 and 10, and then a flawless 4006381333931.

**Right answer.** `ambiguous`, by NOTES.md: "A second label that's too worn to read alone still makes a sweep ambiguous, if it's plainly another number." It plainly is, by the library's own judgment. The blotted half counts in an attempt, and with one more sweep that's blotted on digit 5, it gives 5901234123457. With any two of the three blots, the pair is `ambiguous`.

**What it did.** `sweepcode_read` gave 4006381333931, in both directions. A confirmed attempt that expects that number gave it on the second such sweep. An attempt that expects 5901234123457 said `wrong_carton`.

**How often.** 998 of 1,000 random pairs with three blots, 13 with two, and none with one. The owner accepts poor second labels "at the rates in README.md's limits", and the highest of those is 1 in 10. If that's meant to cover this too, then the line in NOTES.md and those rates are what's wrong.

### For the owner to decide
1. **Is a quick tremor "ordinary" (rule 5)?** The project's wand only wobbles once in 25 to 60 modules. A hand that shakes ten times a second does so every 10 modules, if it takes a second over the label. With a wobble every 4 to 20 modules, a decent label is refused 4 times in 100 if the speed varies by a tenth, 82 by a fifth, and 97 by three tenths. None misread.
2. **Is a label from a coarse printer "decent" (rule 5)?** If each edge is rounded to a whole dot at 203 dots an inch, a full-size label is refused 8 times in 100, and one at 80% size 67 times. At 300 dots an inch, a full-size one is refused 2 times in 1,000. None misread.
3. **A whole but damaged label is often called `incomplete_sweep`,** so the picker is told to sweep from margin to margin, and not on a cleaner line. That's 998 in 1,000 labels with three blots, and 8 in 100 sweeps across a pen line or a tear. README.md does call that reason a best guess.
4. **The limits don't list a pen line or a tear on a second label.** It goes unnoticed beside a decent one 8 times in 100, and about 1 time in 120 if it would read alone. That's close to the accepted rates for other damage.

### Also tried, with no misread
Most of these had 3,000 to 5,000 sweeps.
- **Always read:** a flawless label between up to 200 stripes or random bars, in any light; a label whose ink and paper are any two levels; the same number twice, up to 33 times different in size; and scrubbing back and forth. A sweep that turns in the far margin and stops in the bars was refused twice in 5,000.
- **Always refused:** two flawless labels at any levels and sizes, even consecutive numbers, or a number and its misprint; a decent label with a fast, slow, badly inked or from-rest one; a U-turn in the bars; random bars of two or four widths; and symbols printed in the wrong set.
- **Read or refused, at several strengths:** ragged, smeared, doubled or unevenly inked bars; dead printer dots; another label showing through; tape, ribs and paper fibers; a sensor that rings, drops out, loses samples or aliases; and a wand that sticks and slips.
- **From C:** four threads with an attempt each, an attempt that's moved between sweeps, a coroutine's stack, every rounding mode, and floating-point traps all gave the same answers. The calls took 27 KB of stack. README.md's examples compile as C99 and C11, and link with only `memmove` and `memset`.
- **Time:** a search for the slowest repeating garbage reached 41 ms for each 1,000 samples.
