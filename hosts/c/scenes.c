#include "scenes.h"

#include <math.h>
#include <stdio.h>
#include <stdlib.h>
#include <string.h>

typedef struct Scene {
  Dice dice;
  uint8_t digits[13];
  Label label;
  Conditions conditions;
  // Makes the sweep, and returns how many samples it has.
  size_t (*sweep)(struct Scene *, uint16_t samples[wand_max_samples]);
} Scene;

static double pick(Scene *scene, double low, double high) {
  return dice_between(&scene->dice, low, high);
}

uint64_t next_seed(Dice *seeds) { return (uint64_t)dice_between(seeds, 0, 0x1p63); }

static size_t sweep_alone(Scene *scene, uint16_t samples[wand_max_samples]) {
  return sweep_label(&scene->dice, &scene->label, &scene->conditions, samples);
}

// A decent label at an ordinary hand speed. Each kind starts from one, and makes it worse.
static Scene decent_scene(uint64_t seed) {
  Scene scene = {.dice = {seed}, .sweep = sweep_alone};
  random_number(&scene.dice, scene.digits);
  scene.label = print_label(scene.digits);
  scene.conditions.samples_per_module = 3 * pow(10, pick(&scene, 0, 1));
  scene.conditions.speed_change = pow(3, pick(&scene, -1, 1));
  scene.conditions.change_length = pick(&scene, 16, 80);
  scene.conditions.wobble = pick(&scene, 0, 0.1);
  scene.conditions.is_backward = pick(&scene, 0, 1) < 0.5;
  scene.conditions.blur = pick(&scene, 0.1, 0.45);
  scene.conditions.ink_spread = pick(&scene, -0.15, 0.15);
  scene.conditions.contrast = pick(&scene, 0.4, 0.9);
  scene.conditions.glare = pick(&scene, 0, 0.25);
  scene.conditions.noise = pick(&scene, 0, 0.04);
  return scene;
}

static void decent(Scene *scene) { (void)scene; }
static void fast(Scene *scene) { scene->conditions.samples_per_module = pick(scene, 1.3, 3); }
static void slow(Scene *scene) { scene->conditions.samples_per_module = pick(scene, 30, 100); }
static void lurching(Scene *scene) { scene->conditions.change_length = pick(scene, 0.1, 16); }
static void blurred(Scene *scene) { scene->conditions.blur = pick(scene, 0.45, 0.75); }
static void noisy(Scene *scene) { scene->conditions.noise = pick(scene, 0.05, 0.25); }
static void glaring(Scene *scene) { scene->conditions.glare = pick(scene, 0.3, 1.2); }
static void scuffed(Scene *scene) { scene->conditions.scuffs = (int)pick(scene, 1, 7); }
static void badly_inked(Scene *scene) { scene->conditions.ink_spread = pick(scene, -0.5, 0.5); }

static void pen_line(Scene *scene) { scene->conditions.pen_line = pick(scene, 1, 3); }
static void torn(Scene *scene) { scene->conditions.tear = pick(scene, 1, 3); }

// The number ends in three 7s or 8s. Blur makes their thin bars look like those of 1s and 2s, and
// three such changes always pass the check digit.
static void blurred_ending(Scene *scene) {
  uint8_t *digits = scene->digits;
  do {
    random_number(&scene->dice, digits);
    for (int at = 10; at < 12; at++) digits[at] = (uint8_t)pick(scene, 7, 9);
    set_check_digit(digits);
  } while (digits[12] != 7 && digits[12] != 8);

  scene->label = print_label(digits);
  blurred(scene);
}

static void jerky(Scene *scene) {
  scene->conditions.speed_change = pow(8, pick(scene, -1, 1));
  scene->conditions.wobble = pick(scene, 0.1, 0.3);
}

static void awful(Scene *scene) {
  scene->conditions.samples_per_module = pick(scene, 2, 8);
  scene->conditions.wobble = pick(scene, 0, 0.25);
  scene->conditions.blur = pick(scene, 0.3, 0.7);
  scene->conditions.ink_spread = pick(scene, -0.3, 0.3);
  scene->conditions.scuffs = (int)pick(scene, 0, 12);
  scene->conditions.glare = pick(scene, 0, 0.8);
  scene->conditions.noise = pick(scene, 0.03, 0.15);
}

// One whole module is the wrong color. That mostly leaves two readings tied, so few are read.
static void gouged(Scene *scene) {
  int at = (int)pick(scene, 0, label_modules);
  scene->label.ink[at] = 1 - scene->label.ink[at];
}

// One symbol is printed half as itself and half as another digit, which fails the check digit.
static void two_faced(Scene *scene) {
  uint8_t digits[13];
  memcpy(digits, scene->digits, sizeof digits);
  int at = (int)pick(scene, 1, 13);
  digits[at] = (uint8_t)((digits[at] + (int)pick(scene, 1, 10)) % 10);

  Label other = print_label(digits);
  for (int i = 0; i < label_modules; i++) {
    scene->label.ink[i] = (scene->label.ink[i] + other.ink[i]) / 2;
  }
}

// The ink is dark, so that the blur doesn't also leave the contrast weak.
static void unfocused(Scene *scene) {
  scene->conditions.blur = pick(scene, 0.9, 1.4);
  scene->conditions.contrast = pick(scene, 0.7, 0.9);
}

static void cut_short(Scene *scene) { scene->conditions.stops_short = pick(scene, 0.02, 0.8); }

static void faded(Scene *scene) {
  scene->conditions.contrast = pick(scene, 0.01, 0.05);
  scene->conditions.noise = pick(scene, 0.4, 0.8);
}

// Random bars of a label's size, so any number that's read from them is a misread.
static void not_ean13(Scene *scene) {
  bool is_bar = true;
  for (int at = 0; at < label_modules; is_bar = !is_bar) {
    int width = 1 + (int)(3.3 * pow(pick(scene, 0, 1), 3));
    for (; width > 0 && at < label_modules; width--) scene->label.ink[at++] = is_bar;
  }
}

static void nearly_stopping(Scene *scene) {
  scene->conditions.falter = pick(scene, 0.9, 1);
  scene->conditions.falter_length = pick(scene, 5, 20);
}

// The wand goes back by up to 12 modules, so it stays within the bars.
static void turning_back(Scene *scene) {
  scene->conditions.falter = pick(scene, 1.2, 2.5);
  scene->conditions.falter_length = pick(scene, 2, 13);
}

// The wand is put down in one margin, and stops in the other.
static void from_rest(Scene *scene) {
  scene->conditions.is_from_rest = true;
  scene->conditions.speed_change = 1;
  scene->conditions.margin = pick(scene, 4, 12);
}

static size_t sweep_inverted(Scene *scene, uint16_t samples[wand_max_samples]) {
  size_t count = sweep_alone(scene, samples);
  relight(samples, count, -1, 4095);
  return count;
}

// The bars are light, on a dark ground.
static void inverted(Scene *scene) { scene->sweep = sweep_inverted; }

// The margins are 3 to 12 modules wide, and half the time there's ambient light on top.
static size_t sweep_in_any_light(Scene *scene, uint16_t samples[wand_max_samples]) {
  scene->conditions.margin = 3 * pow(4, pick(scene, 0, 1));
  size_t count = sweep_alone(scene, samples);
  double gain = pow(10, pick(scene, -1, 1));
  relight(samples, count, gain, fmax(pick(scene, -20000, 20000), 0));
  return count;
}

static size_t sweep_with_surroundings(Scene *scene, uint16_t samples[wand_max_samples]) {
  size_t count = run_on(&scene->dice, samples, sweep_in_any_light(scene, samples));
  for (size_t i = 0; i < count / 2; i++) {
    uint16_t first = samples[i];
    samples[i] = samples[count - 1 - i];
    samples[count - 1 - i] = first;
  }
  return run_on(&scene->dice, samples, count);
}

// Brighter and darker things lie beyond both margins.
static void surrounded(Scene *scene) { scene->sweep = sweep_with_surroundings; }

// Two decent sweeps take less than half of the buffer.
static size_t sweep_both(Scene *first, Scene *second, uint16_t samples[wand_max_samples]) {
  uint16_t later[wand_max_samples];
  size_t count = sweep_in_any_light(first, samples), more = sweep_in_any_light(second, later);
  memcpy(samples + count, later, more * sizeof *later);
  return count + more;
}

static size_t sweep_same_twice(Scene *scene, uint16_t samples[wand_max_samples]) {
  Scene second = decent_scene(next_seed(&scene->dice));
  second.label = scene->label;
  return sweep_both(scene, &second, samples);
}

static size_t sweep_two_labels(Scene *scene, uint16_t samples[wand_max_samples]) {
  Scene second = decent_scene(next_seed(&scene->dice));
  memset(scene->digits, 0xff, sizeof scene->digits);  // Either number would be a misread.
  return sweep_both(scene, &second, samples);
}

// The sweep crosses two decent labels, each in a light of its own.
static void same_twice(Scene *scene) { scene->sweep = sweep_same_twice; }
static void two_labels(Scene *scene) { scene->sweep = sweep_two_labels; }

static const struct {
  const char *name;
  void (*worsen)(Scene *);
} kinds[] = {
    {"decent", decent},
    {"fast", fast},
    {"slow", slow},
    {"jerky", jerky},
    {"lurching", lurching},
    {"blurred", blurred},
    {"noisy", noisy},
    {"glaring", glaring},
    {"badly inked", badly_inked},
    {"scuffed", scuffed},
    {"gouged", gouged},
    {"awful", awful},
    {"two-faced", two_faced},
    {"unfocused", unfocused},
    {"cut short", cut_short},
    {"faded", faded},
    {"not EAN-13", not_ean13},
    {"surrounded", surrounded},
    {"same twice", same_twice},
    {"two labels", two_labels},
    {"near stop", nearly_stopping},
    {"turning back", turning_back},
    {"inverted", inverted},
    {"from rest", from_rest},
    {"pen line", pen_line},
    {"torn", torn},
    {"blurred 7/8", blurred_ending},
};

static void sweep_scene(const char *kind, Scene scene, Sweep *sweep) {
  for (size_t i = 0; i < sizeof kinds / sizeof *kinds; i++) {
    if (strcmp(kinds[i].name, kind) != 0) continue;
    kinds[i].worsen(&scene);
    sweep->count = scene.sweep(&scene, sweep->samples);
    memcpy(sweep->digits, scene.digits, sizeof sweep->digits);
    return;
  }

  fprintf(stderr, "no kind of sweep is called \"%s\"\n", kind);
  exit(2);
}

void make_sweep(const char *kind, uint64_t seed, Sweep *sweep) {
  sweep_scene(kind, decent_scene(seed), sweep);
}

void make_retry(const char *kind, uint64_t seed, const uint8_t digits[13], Sweep *sweep) {
  Scene scene = decent_scene(seed);
  memcpy(scene.digits, digits, sizeof scene.digits);
  scene.label = print_label(digits);
  sweep_scene(kind, scene, sweep);
}
