# sweepcode
Warehouse pickers read a carton's barcode by dragging a wand across it. This library is for the wand's C firmware. It turns the brightness samples of one such *sweep* into the 13 digits of an EAN-13 barcode, or says why it needs another sweep. A wrong number sends out the wrong carton, so it would rather refuse than guess.

It can also put a picker's retries together, and say when it's the wrong carton. It's written in Stet, keeps no state of its own, and needs no heap.

## Try it
You need `stet` and a C compiler. Run these commands in the project's top folder. They build the library, and a demo that sweeps a simulated label with a pen line until it's read.

    stet release --lib c --freestanding sweepcode.stet -o dist/c
    cc -O2 -iquote dist/c hosts/c/demo.c hosts/c/wand.c dist/c/sweepcode_rt.c dist/c/libsweepcode.a -lm -o dist/demo
    dist/demo 4006381333931

It prints:

    buzz: That was only part of a label. Sweep from margin to margin, or on a cleaner line.
    buzz: Couldn't make out the bars. Sweep again, steadily, or on a cleaner line.
    buzz: That could be more than one number. Sweep one label, on a cleaner line.
    beep: 4006381333931

The last two sweeps are each ambiguous alone, but the line falls on different digits.

## Call it
```c
#include "sweepcode.h"

void beep(const uint8_t digits[13]);  // Each is from 0 to 9, and isn't ASCII.
void buzz(sweepcode_Refusal reason);

void on_trigger_released(const uint16_t *samples, size_t count) {
  sweepcode_BarcodeOrRefusal result = sweepcode_read((sweepcode_U16Slice){samples, count});
  if (result.kind == sweepcode_BarcodeOrRefusal_ok) {
    beep(result.ok.digits.data);
  } else {
    buzz(result.failed);
  }
}
```
Compile it as the demo is, with the header, sweepcode_rt.c and libsweepcode.a from dist/c.

A *module* is the width of the thinnest bar. A label has 95 of them, which make twelve *symbols* of one digit each, and a *guard* of thin bars at each end and in the middle. The first of the 13 digits has no symbol, and is given by which *sets* the next six come from. A UPC-A label reads as 13 digits that start with 0.

The samples are evenly spaced in time, and higher is brighter, on any scale. Aim for at least 3 samples per module at the fastest hand speed. Include a *margin* of three blank modules at each end. Beyond those, the sweep may see anything, such as a lamp, shiny wrap or a shadow.

| `sweepcode_Refusal_…` | What it means |
|-|-|
| `weak_contrast` | The bars are too faint to read, or there aren't any |
| `incomplete_sweep` | The sweep has fewer than 95 samples or covers only part of a label, or damage looks like the label's end. A sweep that would count in an attempt is `unreadable` instead |
| `unreadable` | The bars are too damaged, blurred or fast to read, or aren't EAN-13 |
| `ambiguous` | Two readings are about equally believable, or the sweep crossed two different labels. In a confirmed attempt, it may also be that the number isn't the one that was held |
| `bad_check_digit` | One reading is clearly the best, but its check digit is wrong |
| `needs_confirming` | A confirmed attempt has a number, and will give it if it reaches the same one again. `sweepcode_read` never gives this |
| `wrong_carton` | An attempt that expects a number has reached a different one. Nothing else gives this |

`sweepcode_Refusal_advice` gives a sentence for the picker. The first three reasons are a best guess.

It needs a 64-bit processor with floating point, and about 190 KB of code on x86-64. Its own frames take about 23 KB of stack, and the header's `sweepcode_stet_stack` asks for 92 KB to be safe. On a desktop processor, a typical sweep takes about 4 ms, and one with a long stretch of something else about 20 ms. The slowest garbage that was tried takes about 80 ms for each 1,000 samples, and a noisy rest can take nearly as long, so the size of your buffer bounds the wait.

## Put retries together
A pen line or a tear falls on another digit when the picker retries along another line. An *attempt* remembers what was clear in each refused sweep, and gives the number once every symbol has been clear.
```c
static sweepcode_Attempt attempt;  // About 1.5 KB, with nothing to free.

void on_new_carton(bool is_costly) {
  if (is_costly) {
    sweepcode_Attempt_confirmed(&attempt);
  } else {
    sweepcode_Attempt_ordinary(&attempt);
  }
}

void on_trigger_released(const uint16_t *samples, size_t count) {
  sweepcode_BarcodeOrRefusal result =
      sweepcode_Attempt_read(&attempt, (sweepcode_U16Slice){samples, count});
  // Beep or buzz, as above. The samples aren't needed any more.
}
```
**Begin a new attempt for each carton.** An attempt forgets its sweeps when a new one plainly disagrees with them. But the samples can't reveal a change of carton if damage hides every digit in which the two differ, and then the earlier carton's number may be given, or rarely a mix of the two. Begin an attempt before its first sweep, and use it on one thread at a time.

An attempt *yields* a number when it reaches a whole one. It then forgets its sweeps, and an ordinary attempt gives the number at once.
- A sweep that reads alone yields its number, whatever came before.
- A refused sweep *counts* if it shows one whole label with at least nine of its twelve symbols clear. The latest four that count are remembered, including the new one. If it disagrees with a remembered sweep, that one and all before it are forgotten.
- Once every symbol is clear in some remembered sweep, they yield the number that they spell, or are refused for a bad check digit. Until then, each sweep gets the reason that it would alone.
- A refused sweep that doesn't count gets that reason too, and changes nothing. But one across two different labels makes the attempt forget its sweeps and any held number.

A *confirmed* attempt holds back the first number that it yields, as `needs_confirming`, and gives it only if the next is the same. A different one is `ambiguous`, and is held instead.

A sweep takes about as long in an attempt as it does alone. NOTES.md has the finer rules.

## Expect a number
If the firmware knows which number the picker was sent for, it can begin either kind of attempt with that.
```c
// The digits are as a read gives them: 13 from 0 to 9, not ASCII, with a 0 before a UPC-A's 12.
// For example, {{4, 0, 0, 6, 3, 8, 1, 3, 3, 3, 9, 3, 1}}. The attempt keeps its own copy.
void on_new_pick(const sweepcode_U8Array13 *digits, bool is_costly) {
  if (is_costly) {
    sweepcode_Attempt_confirmed_expecting(digits, &attempt);
  } else {
    sweepcode_Attempt_ordinary_expecting(digits, &attempt);
  }
}
```
Sweeps go to `sweepcode_Attempt_read`, as above. Any other number is refused as `wrong_carton`, at once even in a confirmed attempt. That forgets the sweeps and any held number, so the picker can turn to the right carton and sweep, with no new attempt. The expected number is given as usual, so a confirmed attempt still has to reach it twice running. It's expected until a new attempt is begun. If the picker changes cartons between refused sweeps, damage can still hide the change, as above.

A misprint is still `bad_check_digit`. Any 13 bytes are safe to pass, but if they fail the check digit or one is over 9, every number is the wrong carton. Expecting a number doesn't help to read it, so a misread of the right carton is called the wrong carton too.

## Limits
The owner accepts these limits. All the rates come from simulated sweeps. For faltering strokes, covered ends, poor second labels and strokes from rest, a remedy would refuse more good sweeps, or double the time.

### A wrong number from one sweep
- **A stroke that falters or skips can misread.** About 1 in 5,000 that nearly stop or turn back give a wrong number, and about 1 in 2,000 that turn back abruptly. So does about 1 in 2,500 that skips a few modules, as over a crease. A confirmed attempt guards against those, unless the same thing happens on each sweep.
- **Two marks on a label, or one on a misprint, can leave exactly another label's bars.** That number may be given. With two pen lines or two tears of 1 to 3 modules, about 1 sweep in 2,000 misreads, which is 1 in 230 of the numbers given. A misprint with one such mark gets a number in about 8 sweeps in 1,000.
- **One pen line or tear can misread if the hand also changes speed,** since the mark can then pass for a lurch. That's about 1 such sweep in 100,000. It didn't happen on a steady stroke, in the long run's 149,600 marked sweeps.
- **A label whose end is covered by other print can misread,** about 1 time in 3,000.
- **A few labels with light bars can misread,** if their dark ground doesn't show at both ends. They're refused if it does. The library isn't meant for such labels.

### A wrong number from an attempt
- **An attempt can't see a change of carton if damage hides every digit that differs.** It may then give the earlier carton's number. Cartons in a series differ in just their last two digits, and one pen line on the last guard can put both in doubt.
- **An unseen change of carton can give a number that's on neither.** It takes two cartons whose differing digits are each hidden in one of the sweeps. When their last four differ, and blots hide two on each, that's about 1 attempt in 8. Piecing never did it in the long run's 10,000 changes to a random carton with a pen line.
- **Piecing adds a few misreads of its own.** In 10,000 attempts of three strokes that all turned back, 2 wrong numbers were pieced, beside 4 that a sweep gave alone.
- **Confirming doesn't guard against a crease that stays in one place.** Of 40,000 labels with a crease that hid 0.5 to 4 modules, 6 misread, and 5 of those gave the same number again within three sweeps.

### A number from a sweep across two labels
Such a sweep should be refused, since the number may not be the one that the picker meant.
- **A poor label can go unnoticed beside a good one,** whose number is then given. That happened for 6 to 9 in 100 of the blurred, noisy, glaring or gouged labels. Of those that read alone, it was under 1 in 100 of the blurred or noisy ones, 6 in 100 of the gouged ones, and under 1 in 1,000 of the glaring or scuffed ones. A label with three blots is missed about 1 time in 2,000, when they leave too little clear for it to count in an attempt. It didn't happen with two decent labels.
- **A pen line or a tear can hide a second label, and so can a stroke that wouldn't read it alone.** The other label's number is then given. That's about 7 in 100 second labels with a pen line or a tear, and 6 in 1,000 of those that read alone. It's about 2 in 3 if the stroke nearly stops in the second label, and 1 in 2 if it turns back there. It's about 1 in 100 if the speed jumps by two to four times and the margins may be narrow, but none of those read alone.
- **Sweeps across two damaged labels can give the number of one of them.** When three sweeps each cross two pen-lined labels, about 4 attempts in 1,000 piece it together.

### A needless refusal
These only cost the picker another sweep.
- **A stroke from rest may be refused.** That's about 2 in 100 decent sweeps, if the hand starts and stops 4 to 12 modules from the bars.
- **A false start may be refused,** though it goes back to its margin and then crosses the whole label. That's about 13 times in 100, for flawless labels and a turn that's 4 to 94 modules into the bars.
- **A sudden jump in speed of double or more may be refused.** That's about 1 decent label in 100 at double, 12 at 2.5 times and 32 at triple.
- **A quick tremor may be refused,** if it comes every 4 to 20 modules. That's about 4 decent labels in 100 if the speed varies by a tenth, 82 by a fifth and 97 by three tenths.
- **A coarse printer's label may be refused,** since its edges are rounded to whole dots. At 203 dots an inch, that's about 8 full-size labels in 100, and 69 at 80% size. At 300 dots an inch, it's under 1 full-size label in 100.
- **A label with a shadow's edge on its bars may be refused.** If the edge is sharp, and the shadow leaves 30 to 90% of the light, that's about 37 sweeps in 100.
- **A label with glare on its bars may be refused,** and so may one with a bright spot within the three blank modules.
- **Something brighter beyond the margins can tip a sweep that only just reads.** That refuses about 1 in 20 of the blurred or noisy sweeps that read alone, 1 or 2 in 100 of the glaring ones, and hardly any decent one.
- **A refused sweep doesn't count in an attempt if its stroke jerks,** since that would nearly double the misreads from strokes that turn back. So attempts leave a very jerky hand about a quarter fewer pen-lined labels unread, where others have two thirds fewer.

### The wrong reason for a refusal
Part of a label that runs straight into something noisy is often called unreadable, and not incomplete.

## How it works
The hand's speed and the noise aren't known, so a read takes many *looks*, each with its own guess at where a label's modules lie. A look scores how badly every number fits there, and lower is better. sweepcode.stet runs these stages on one sweep, and attempt.stet has the attempts.

| In reader/ | Its job |
|-|-|
| sweep.stet | Puts the samples in one order, whichever way the wand went |
| patches.stet | Finds the faintest bars by their shape, so that nothing brighter hides them |
| edges.stet | Finds the bars' edges, for each of several guesses at the noise |
| levels.stet | Says what's too bright or too dark to be part of a label |
| landmarks.stet | Picks the edges that start each guard and symbol, allowing for added and hidden bars. It also just counts them, for a second opinion |
| stroke.stet | Follows the speed between those, to learn when the wand was over each module |
| matching.stet | Scores each symbol against the modules' shades, allowing for blur, ink spread and glare. It doubts a 1 or a 2 that may be a blurred 7 or 8 |
| looks.stet | Says whether a look can give a number, by its margins, its guards and its stroke |
| ranking.stet | Finds the best reading and its closest rival, ignoring the check digit |
| sightings.stet | Says what counts as a second label |
| places.stet | Keeps the best look at each of up to eight places, to notice a second label |
| tally.stet | Combines all those looks, and only then tests the check digit. It also says whether a refused sweep counts |
| impression.stet | Judges each symbol by itself, to keep what's clear in a refused sweep |
| pieces.stet | Remembers the latest sweeps that agree, and spells their number |
| diagnosis.stet | Guesses what went wrong, if no reading is believable |
| direction/ | Has the proof that the direction makes no difference |

## What's proved
Stet's prover checks these for every possible sweep, and for any attempt that's been begun. For a picker, they mean this:
- **No sweep can hang or crash the library.** A read always ends, never panics and never allocates, alone or in an attempt.
- **The direction makes no difference.** The same samples backward get the same number or the same reason, and leave an attempt the same.
- **Every number that's given passes its check digit,** so it's never just one digit away from the number on a correctly printed label.
- **A close call is refused.** A sweep only reads alone if the library scored its number well ahead of every other, even those that fail the check digit, and saw no second label.
- **A clear winner isn't refused,** and a sweep that's read alone is only called ambiguous if the scores show a rival or a sign of a second label.
- **Retries never fill in a digit by guessing.** A pieced number has every symbol clear in one of the remembered sweeps, and plainly contradicted in none.
- **A confirmed number was reached twice running,** from separate sweeps.
- **An attempt that expects a number never gives another.** It says "wrong carton" exactly when it yields a different one, which is whole and passes its check digit.

It isn't proved that the number is the one on the label, even if it was confirmed or expected. The proofs about numbers start from the scores, so taking the right looks and scoring them fairly are only tested.

### The same in terms of scores
These are the exact terms, for anyone who changes the library.
- A score of up to 900 is *believable*. Alone, a sweep gives a number or a bad check digit only if that number's best score is believable, and is at least 100 better than any other's in any look. It also has to be believable in a look that *can give a number*. reader/looks.stet denies that to one with a dark margin, a stretched guard, a second-choice stroke, or a jerk with a spoiled guard, and that judgment is only tested.
- It gives neither if a second label was *seen*, however many labels it crosses. That's when the best look at some place is one of these three kinds:
  1. It scores up to 1,000, and another number leads there by at least 50.
  2. It scores up to 600 for another number, and this one differs in five digits or scores at least 100 worse.
  3. It scores up to 1,700 and has eight clear symbols, one of which isn't this number's. A symbol is *clear* in a look if every other in its place scores at least 120 worse there, or more as the guards fit worse.
- Alone, a sweep is called ambiguous only if a second number was within about 240 of the best, or was itself the best in some look that scored up to 1,000 or had eight clear symbols.
- A *clear winner* is believable, far enough ahead and has the right check digit, both overall and in the best look that can give a number. Also, no look that scores up to 1,000 or has eight clear symbols fits another number best.
- A sweep *plainly contradicts* a symbol if every reading in every look, with that symbol put in, scores at least 120 worse than the best look that can give a number. That gap also grows as the guards fit worse. A symbol is clear in a sweep if all the others in its place are contradicted.
- A refused sweep counts only if it has at least nine clear symbols, and that best look's stroke was judged steady. It's taken for two labels if its best number is far enough ahead, and a second label was seen. Given those judgments, an attempt is proved to remember, forget, yield and hold as "Put retries together" and "Expect a number" say, for any 13 expected bytes.
- A sweep of fewer than 95 samples is incomplete, and one that counts never is.

## What's only tested
These are tested on simulated sweeps, and the limits above list the exceptions.
- The number that's given is the one on the label. That rests on the symbols' bar patterns, and on judging each look's scores, place, margins and steadiness.
- A decent label reads, at any ordinary speed and whatever is beyond its margins.
- Blur never makes a flawless label another number, and nor does one pen line or tear on a steady stroke.
- A second label is seen, at any speed or with three blots.
- A damaged sweep counts, two damaged labels are told apart, and one label isn't taken for two.
- One sweep, even repeated, yields nothing that it wouldn't alone.
- The right one of the first three reasons is given, and each of the seven has its sentence of advice.
- A UPC-A label reads, light bars on a dark ground don't, and a stroke that nearly stops or turns back in the bars is nearly always refused.
- A read is quick, and fits in the stack that the header asks for.

No real wand's sweeps have been tried. `stet prove` checks the proofs, and `stet test` runs the tests that are written in Stet. `stet test --scripts` also runs these C callers:

| In test/ | What it checks |
|-|-|
| hosts.sh | The demo's output, the reasons' values, and expecting a number from C |
| garbage.sh | Nonsense is refused promptly, on a small stack, alone and in an attempt |
| reads.sh, refusals.sh | Misreads, refusals and reasons, in 250 to 1,000 sweeps of each kind |
| attempts.sh | Reads, misreads and refusals in 500 attempts of each kind, and that attempts at least halve the labels that a pen line or a tear leaves unread |
| marks.sh | No number that isn't in the bars, for every pen line and tear of 1 to 4 modules on 16 labels |
| near-misses.sh | No new misread, in the 3,511 sweeps of the long run that come closest to one |
| timing.sh | A decent sweep takes at most 20 ms on average. With valgrind on x86-64, five kinds also have limits on instructions, up to a sixth above what they take today |

The near misses notice a threshold that's been loosened. Only the long run can notice a new way to misread.

### The long run
These are from 20,000 sweeps of each kind, unless its row says otherwise. A decent sweep has 3 to 30 samples per module, up to a threefold change of speed, and mild blur, glare and noise. Each other kind makes that worse, as scenes.c describes.

| Kind | Read | Misread | Refused |
|-|-:|-:|-:|
| Decent | 19,990 | 0 | 10 |
| Fast, down to 1.3 samples per module | 19,845 | 0 | 155 |
| Slow, up to 100 samples per module | 19,993 | 0 | 7 |
| Jerky | 19,585 | 0 | 415 |
| Lurching to another speed | 19,641 | 0 | 359 |
| From rest to rest, 4 to 12 modules from the bars | 19,543 | 0 | 457 |
| Blurred | 14,465 | 0 | 5,535 |
| Blurred, and ending in three 7s or 8s | 7,785 | 0 | 12,215 |
| Noisy | 16,668 | 0 | 3,332 |
| Glaring | 15,304 | 0 | 4,696 |
| Badly inked | 19,855 | 0 | 145 |
| Scuffed, one to six times | 15,457 | 1 | 4,542 |
| Gouged, with one whole module wrong | 1,335 | 0 | 18,665 |
| With a pen line, 1 to 3 modules wide | 6,437 | 0 | 13,563 |
| With a tear, as wide | 6,759 | 0 | 13,241 |
| Awful in every way | 3,142 | 0 | 16,858 |
| One symbol halfway between two digits | 1 | 0 | 19,999 |
| Unfocused, cut short, faded or not EAN-13 (80,000) | 104 | 0 | 79,896 |
| Decent, with brighter and darker things beyond its margins (5,000) | 4,996 | 0 | 4 |
| The same number twice, in different light (5,000) | 5,000 | 0 | 0 |
| Two different labels, in different light (5,000) | 0 | 0 | 5,000 |
| Nearly stopping in the bars (5,000) | 1 | 1 | 4,998 |
| Turning back in the bars (5,000) | 2 | 1 | 4,997 |
| Light bars on a dark ground (5,000) | 0 | 0 | 5,000 |

Misreads are rare but possible. Some valid numbers differ in just two modules, so two scuffs can make one label look more like another. A stroke that falters can stretch or repeat symbols.

slow/long-run.sh repeats that run in about twenty-five minutes. It fails on any misread but those three, which hosts/c/known_misreads.h names. It also tries every mark on 200 more labels.

### The long run of attempts
These are from 10,000 attempts of each kind. The picker makes up to three sweeps, or four in a confirmed attempt, and each has its own speed, light and damage. The last two columns are for the same sweeps, each judged alone.

| Kind | Read | Misread | Refused | Misread alone | Refused alone |
|-|-:|-:|-:|-:|-:|
| A pen line | 8,921 | 0 | 1,079 | 0 | 3,187 |
| A tear | 8,935 | 0 | 1,065 | 0 | 2,895 |
| Blurred | 9,496 | 0 | 504 | 0 | 540 |
| Awful in every way | 3,951 | 0 | 6,049 | 0 | 6,203 |
| Nearly stopping every time | 3 | 0 | 9,997 | 0 | 10,000 |
| Turning back every time | 26 | 6 | 9,968 | 4 | 9,983 |
| Confirmed, and every stroke falters | 0 | 0 | 10,000 | 7 | 9,988 |
| Confirmed, and every other stroke falters | 9,989 | 0 | 11 | 1 | 0 |
| A pen line, after two sweeps at another carton | 8,900 | 1 | 1,099 | 1 | 3,171 |
| The same, where that carton is the one before in a series | 8,918 | 2 | 1,080 | 0 | 3,255 |

Piecing added four misreads. Two came from strokes that turned back, and two from a change of carton that the damage hid. Both are among the limits above.

slow/long-attempts.sh repeats that run in about ten minutes. It fails if piecing adds any other misread, or a confirmed attempt has one.
