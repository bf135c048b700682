# sweepcode
A library for a barcode wand's C firmware. It turns one sweep of brightness samples into the 13 digits of an EAN-13 barcode, or says why it needs another sweep. It keeps no state, and needs no heap.

## Try it
Build the library, and a demo that sweeps a simulated label three times:

    stet release --lib c --freestanding sweepcode.stet -o dist/c
    cc -O2 -iquote dist/c hosts/c/demo.c hosts/c/wand.c dist/c/sweepcode_rt.c dist/c/libsweepcode.a -lm -o dist/demo
    dist/demo 4006381333931

It prints:

    buzz: That was only part of a label. Sweep from margin to margin.
    buzz: Couldn't make out the bars. Sweep again, steadily.
    beep: 4006381333931

## Call it
```c
#include "sweepcode.h"

void beep(const uint8_t digits[13]);  // Each is from 0 to 9, and isn't ASCII.
void buzz(sweepcode_Refusal reason);

void on_trigger_released(const uint16_t *samples, size_t count) {
  sweepcode_BarcodeOrRefusal result = sweepcode_read((sweepcode_U16Slice){samples, count});
  if (result.kind == sweepcode_BarcodeOrRefusal_ok) {
    beep(result.ok.digits.data);
  } else {
    buzz(result.failed);
  }
}
```
The samples are evenly spaced in time, and higher is brighter, on any scale. Include the blank margins, and aim for at least 3 samples per module at the fastest hand speed. A module is the width of the thinnest bar. Beyond three blank modules at each end, the sweep may see anything, such as a lamp, shiny wrap or a shadow.

| `sweepcode_Refusal_…` | What it means |
|-|-|
| `weak_contrast` | The bars are too faint to read, or there aren't any |
| `incomplete_sweep` | The sweep covers only part of a label |
| `unreadable` | The bars are too scuffed, blurred or fast to read, or aren't EAN-13 |
| `ambiguous` | Two readings are about equally believable, or the sweep crossed two different labels |
| `bad_check_digit` | One reading is clearly the best, but its check digit is wrong |

`sweepcode_Refusal_advice` gives a sentence for the picker. The first three reasons are a best guess.

It needs a 64-bit processor with floating point, and about 140 KB of code on x86-64. Its own frames take about 22 KB of stack, and the header's `sweepcode_stet_stack` asks for 92 KB to be safe. On a desktop processor, a typical sweep takes about 4 ms, and one with a long stretch of something else about 20 ms. The slowest garbage that was tried takes about 50 ms for each 1,000 samples, so the size of your buffer bounds the wait.

## Limits in uneven light
- Glare on the bars themselves may be refused, and so may a bright spot within the three blank modules.
- Tape that's only a little brighter than the paper is the hardest thing to ignore. With it three or four modules from both ends, 1 or 2 decent sweeps in 1,000 are refused.
- A label that only just reads alone can go unnoticed beside a good one, whose number is then given. In simulated pairs, that happened for up to 1 in 200 of the blurred, noisy, glaring or scuffed labels that read alone, and about 1 in 20 of the gouged ones. It didn't happen with two decent labels.
- Part of a label that runs straight into something noisy is often called unreadable, and not incomplete.

## How it works
| In reader/ | Its job |
|-|-|
| sweep.stet | Puts the samples in one order, whichever way the wand went |
| patches.stet | Finds the faintest bars by their shape, so that nothing brighter hides them |
| edges.stet | Finds the bars' edges, for each of several guesses at the noise |
| levels.stet | Says what's too bright or too dark to be part of a label |
| landmarks.stet | Picks the edges that start each guard and symbol, allowing for added and hidden bars |
| stroke.stet | Follows the speed between those, to learn when the wand was over each module |
| matching.stet | Scores each symbol against the modules' shades, allowing for blur, ink spread and glare |
| ranking.stet | Finds the best reading and its closest rival, ignoring the check digit |
| sightings.stet | Keeps the best look at each place, to notice a second label |
| tally.stet | Combines all those looks, and only then tests the check digit |
| diagnosis.stet | Guesses what went wrong, if no reading is believable |

## What's proved
- A read always ends, never panics and never allocates, whatever the samples. How long it takes is only tested.
- A number that's returned passes its check digit, and no number that differs from it in just one digit does.
- Given the scores, a number is accepted only if it beats every other 13-digit number, in every look, by a set lead. That includes numbers that fail the check digit. Whether the scores are a fair measure of the samples is only tested.
- A sweep and its mirror image give the rest of the reader the same samples in the same order. That the two then end the same way is tested.

## What's only tested
That the number is the one on the label, that a decent label reads at all, whatever is beyond its margins, that a second label is noticed, and which reason is given. The scripts in test/ run the C callers: hosts/c/garbage.c feeds it nonsense on a small stack, and hosts/c/trials.c sweeps simulated labels and counts misreads and refusals. No real wand's sweeps have been tried.

These are from 20,000 sweeps of each kind, unless its row says otherwise. A decent sweep has 3 to 30 samples per module, up to a threefold change of speed, and mild blur, glare and noise. Each other kind makes that worse, as scenes.c describes.

| Kind | Read | Misread | Refused |
|-|-:|-:|-:|
| Decent | 19,990 | 0 | 10 |
| Fast, down to 1.3 samples per module | 19,876 | 0 | 124 |
| Slow, up to 100 samples per module | 19,996 | 0 | 4 |
| Jerky | 19,594 | 0 | 406 |
| Lurching to another speed | 19,649 | 0 | 351 |
| Blurred | 14,146 | 0 | 5,854 |
| Noisy | 16,719 | 0 | 3,281 |
| Glaring | 15,478 | 0 | 4,522 |
| Badly inked | 19,875 | 0 | 125 |
| Scuffed, one to six times | 15,465 | 1 | 4,534 |
| Gouged, with one whole module wrong | 1,402 | 0 | 18,598 |
| Awful in every way | 3,236 | 0 | 16,764 |
| One symbol halfway between two digits | 3 | 0 | 19,997 |
| Unfocused, cut short, faded or not EAN-13 (80,000) | 116 | 0 | 79,884 |
| Decent, with brighter and darker things beyond its margins (5,000) | 4,996 | 0 | 4 |
| The same number twice, in different light (5,000) | 5,000 | 0 | 0 |
| Two different labels, in different light (5,000) | 0 | 0 | 5,000 |

Misreads are rare but possible. Some valid numbers differ in just two modules, so two scuffs can make one label look more like another. Repeating that run takes about twenty minutes, and its one misread makes it exit with 1:

    hosts/c/compile.sh trials dist/c
    dist/c/trials all 20000 2
