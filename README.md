# sweepcode
A library for a barcode wand's C firmware. It turns one sweep of brightness samples into the 13 digits of an EAN-13 barcode, or says why it needs another sweep. It keeps no state, and needs no heap.

## Try it
Build the library, and a demo that sweeps a simulated label three times:

    stet release --lib c --freestanding sweepcode.stet -o dist/c
    cc -O2 -iquote dist/c hosts/c/demo.c hosts/c/wand.c dist/c/sweepcode_rt.c dist/c/libsweepcode.a -lm -o dist/demo
    dist/demo 4006381333931

It prints:

    buzz: That was only part of a label. Sweep from margin to margin.
    buzz: Couldn't make out the bars. Sweep again, steadily.
    beep: 4006381333931

## Call it
```c
#include "sweepcode.h"

void beep(const uint8_t digits[13]);  // Each is from 0 to 9, and isn't ASCII.
void buzz(sweepcode_Refusal reason);

void on_trigger_released(const uint16_t *samples, size_t count) {
  sweepcode_BarcodeOrRefusal result = sweepcode_read((sweepcode_U16Slice){samples, count});
  if (result.kind == sweepcode_BarcodeOrRefusal_ok) {
    beep(result.ok.digits.data);
  } else {
    buzz(result.failed);
  }
}
```
The samples are evenly spaced in time, and higher is brighter, on any scale. Include the blank margins, and aim for at least 3 samples per module at the fastest hand speed. A module is the width of the thinnest bar.

| `sweepcode_Refusal_…` | What it means |
|-|-|
| `weak_contrast` | The bars are too faint to read, or there aren't any |
| `incomplete_sweep` | The sweep covers only part of a label |
| `unreadable` | The bars are too scuffed, blurred or fast to read, or aren't EAN-13 |
| `ambiguous` | Two readings are about equally believable, or the sweep crossed two different labels |
| `bad_check_digit` | One reading is clearly the best, but its check digit is wrong |

`sweepcode_Refusal_advice` gives a sentence for the picker. The first three reasons are a best guess.

It needs a 64-bit processor with floating point, and about 125 KB of code on x86-64. Its own frames take about 19 KB of stack, and the header's `sweepcode_stet_stack` asks for 88 KB to be safe. On a desktop processor, a typical sweep takes about 3 ms. The slowest garbage that was tried takes 25 ms for each 1,000 samples, so the size of your buffer bounds the wait.

## How it works
| In reader/ | Its job |
|-|-|
| sweep.stet | Puts the samples in one order, whichever way the wand went |
| edges.stet | Finds the bars' edges, for each of several guesses at the noise |
| landmarks.stet | Picks the edges that start each guard and symbol, allowing for added and hidden bars |
| stroke.stet | Follows the speed between those, to learn when the wand was over each module |
| matching.stet | Scores each symbol against the modules' shades, allowing for blur, ink spread and glare |
| ranking.stet | Finds the best reading and its closest rival, ignoring the check digit |
| tally.stet | Combines all those looks, and only then tests the check digit |
| diagnosis.stet | Guesses what went wrong, if no reading is believable |

## What's proved
- A read always ends, never panics and never allocates, whatever the samples. How long it takes is only tested.
- A number that's returned passes its check digit, and no number that differs from it in just one digit does.
- Given the scores, a number is accepted only if it beats every other 13-digit number, in every look, by a set lead. That includes numbers that fail the check digit. Whether the scores are a fair measure of the samples is only tested.
- A sweep and its mirror image give the rest of the reader the same samples in the same order. That the two then end the same way is tested.

## What's only tested
That the number is the one on the label, that a decent label reads at all, and which reason is given. test/hosts.sh runs the C callers: hosts/c/garbage.c feeds it nonsense on a small stack, and hosts/c/trials.c sweeps simulated labels and counts misreads and refusals. No real wand's sweeps have been tried.

These are from 20,000 sweeps of each kind. A decent sweep has 3 to 30 samples per module, up to a threefold change of speed, and mild blur, glare and noise. Each other kind makes that worse, as trials.c describes.

| Kind | Read | Misread | Refused |
|-|-:|-:|-:|
| Decent | 19,991 | 0 | 9 |
| Fast, down to 1.3 samples per module | 19,885 | 0 | 115 |
| Slow, up to 100 samples per module | 19,997 | 0 | 3 |
| Jerky | 19,600 | 0 | 400 |
| Lurching to another speed | 19,651 | 0 | 349 |
| Blurred | 14,260 | 0 | 5,740 |
| Noisy | 16,721 | 0 | 3,279 |
| Glaring | 15,531 | 0 | 4,469 |
| Badly inked | 19,882 | 0 | 118 |
| Scuffed, one to six times | 15,478 | 1 | 4,521 |
| Gouged, with one whole module wrong | 1,399 | 0 | 18,601 |
| Awful in every way | 3,339 | 0 | 16,661 |
| One symbol halfway between two digits | 3 | 0 | 19,997 |
| Unfocused, cut short, faded or not EAN-13 (80,000) | 110 | 0 | 79,890 |

Misreads are rare but possible. Some valid numbers differ in just two modules, so two scuffs can make one label look more like another. Repeating that run takes about ten minutes, and its one misread makes it exit with 1:

    cc -O2 -iquote dist/c hosts/c/trials.c hosts/c/wand.c dist/c/sweepcode_rt.c dist/c/libsweepcode.a -lm -pthread -o dist/trials
    dist/trials 20000 2
