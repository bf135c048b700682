#include "wand.h"

#include <math.h>

// The paper is drawn as fine cells, with a blank margin on each side of the label.
enum { margin = 16, cells_per_module = 20 };
enum { paper_cells = (label_modules + 2 * margin) * cells_per_module };

static const double pi = 3.14159265358979323846;

double dice_between(Dice *dice, double low, double high) {
  uint64_t bits = dice->state += 0x9e3779b97f4a7c15;  // This is SplitMix64.
  bits = (bits ^ (bits >> 30)) * 0xbf58476d1ce4e5b9;
  bits = (bits ^ (bits >> 27)) * 0x94d049bb133111eb;
  return low + (high - low) * (double)((bits ^ (bits >> 31)) >> 11) * 0x1p-53;
}

static double dice_normal(Dice *dice) {
  double radius = sqrt(-2 * log(1 - dice_between(dice, 0, 1)));
  return radius * cos(dice_between(dice, 0, 2 * pi));
}

void set_check_digit(uint8_t digits[13]) {
  int sum = 0;
  for (int i = 0; i < 12; i++) sum += digits[i] * (i % 2 ? 3 : 1);
  digits[12] = (uint8_t)((10 - sum % 10) % 10);
}

void random_number(Dice *dice, uint8_t digits[13]) {
  for (int i = 0; i < 12; i++) digits[i] = (uint8_t)dice_between(dice, 0, 10);
  set_check_digit(digits);
}

// Prints runs of alternating color, given as widths, and returns the module after the last.
static int print_runs(Label *label, int at, const char *widths, bool is_bar) {
  for (; *widths; widths++, is_bar = !is_bar) {
    for (int i = 0; i < *widths - '0'; i++) label->ink[at++] = is_bar;
  }
  return at;
}

Label print_label(const uint8_t digits[13]) {
  static const char *const widths[] = {"3211", "2221", "2122", "1411", "1132",
                                       "1231", "1114", "1312", "1213", "3112"};
  static const char *const sets[] = {"LLLLLL", "LLGLGG", "LLGGLG", "LLGGGL", "LGLLGG",
                                     "LGGLLG", "LGGGLL", "LGLGLG", "LGLGGL", "LGGLGL"};
  Label label;
  int at = print_runs(&label, 0, "111", true);
  for (int i = 0; i < 6; i++) {
    const char *plain = widths[digits[1 + i]];
    const char mirrored[] = {plain[3], plain[2], plain[1], plain[0], 0};
    at = print_runs(&label, at, sets[digits[0]][i] == 'G' ? mirrored : plain, false);
  }
  at = print_runs(&label, at, "11111", false);
  for (int i = 7; i < 13; i++) at = print_runs(&label, at, widths[digits[i]], true);
  print_runs(&label, at, "111", true);
  return label;
}

static double ink_at(const Label *label, double x) {
  return x < 0 || x >= label_modules ? 0 : label->ink[(int)x];
}

// It runs across the bars at a slant, so each sweep meets it somewhere new.
static void draw_streak(Dice *dice, double width, double ink, double paper[paper_cells]) {
  int first = (int)((margin + dice_between(dice, 0, label_modules - width)) * cells_per_module);
  for (int cell = 0; cell < width * cells_per_module; cell++) paper[first + cell] = ink;
}

static void draw_paper(Dice *dice, const Label *label, const Conditions *conditions,
                       double paper[paper_cells]) {
  double reach = conditions->ink_spread / 2;
  for (int cell = 0; cell < paper_cells; cell++) {
    double x = (cell + 0.5) / cells_per_module - margin;
    double left = ink_at(label, x - reach), right = ink_at(label, x + reach);
    paper[cell] = reach > 0 ? fmax(left, right) : fmin(left, right);
  }

  for (int scuff = 0; scuff < conditions->scuffs; scuff++) {
    int first = (int)((margin + dice_between(dice, 0, label_modules)) * cells_per_module);
    int width = (int)(dice_between(dice, 0.2, 1) * cells_per_module);
    double shade = dice_between(dice, 0, 1) < 0.5, opacity = dice_between(dice, 0.3, 1);
    for (int cell = first; cell < first + width; cell++) {
      paper[cell] += opacity * (shade - paper[cell]);
    }
  }

  if (conditions->pen_line > 0) draw_streak(dice, conditions->pen_line, 1, paper);
  if (conditions->tear > 0) draw_streak(dice, conditions->tear, 0, paper);
}

static void blur_paper(const double sharp[paper_cells], double blur, double blurred[paper_cells]) {
  double spread = fmax(blur * cells_per_module, 0.1), total = 0;
  int reach = (int)(4 * spread);
  for (int cell = 0; cell < paper_cells; cell++) blurred[cell] = 0;
  for (int offset = -reach; offset <= reach; offset++) {
    double weight = exp(-0.5 * pow(offset / spread, 2));
    total += weight;
    for (int cell = reach; cell < paper_cells - reach; cell++) {
      blurred[cell] += weight * sharp[cell + offset];
    }
  }
  for (int cell = 0; cell < paper_cells; cell++) blurred[cell] /= total;
}

// The mean ink between two places, since the wand keeps moving during a sample.
static double ink_between(const double paper[paper_cells], double from, double to) {
  double sum = 0;
  for (int i = 0; i < 4; i++) {
    double x = from + (to - from) * (i + 0.5) / 4;
    sum += paper[(int)((x + margin) * cells_per_module)];
  }
  return sum / 4;
}

size_t sweep_label(Dice *dice, const Label *label, const Conditions *conditions,
                   uint16_t samples[wand_max_samples]) {
  double sharp[paper_cells], paper[paper_cells];
  draw_paper(dice, label, conditions, sharp);
  blur_paper(sharp, conditions->blur, paper);

  double change_at = dice_between(dice, 20, 75);
  double wobble_length = dice_between(dice, 25, 60), wobble_phase = dice_between(dice, 0, 2 * pi);
  double glare_at = dice_between(dice, 0, label_modules), glare_span = dice_between(dice, 6, 25);
  double paper_level = dice_between(dice, 1500, 2600), tilt = dice_between(dice, -0.2, 0.2);
  double start = -dice_between(dice, 7, 12), end = label_modules + dice_between(dice, 7, 12);
  if (conditions->margin > 0) start = -conditions->margin, end = label_modules + conditions->margin;
  if (conditions->stops_short > 0) end = label_modules * (1 - conditions->stops_short);

  size_t count = 0;
  double due = start;  // Where the wand would be if it hadn't faltered.
  for (double gone = start, step; gone < end && count < wand_max_samples; gone += step) {
    double changed = (1 + tanh(2 * (gone - change_at) / conditions->change_length)) / 2;
    double speed = pow(conditions->speed_change, changed) / fmax(conditions->speed_change, 1);
    speed *= 1 + conditions->wobble * sin(2 * pi * gone / wobble_length + wobble_phase);
    if (conditions->is_from_rest) {
      double done = (gone - start) / (end - start);
      speed *= fmax(pow(4 * done * (1 - done), 2.0 / 3), 0.02);
    }
    step = speed / conditions->samples_per_module;
    due += step;
    if (conditions->falter > 0) {
      double distance = 2 * (due - change_at) / conditions->falter_length;
      step *= 1 - conditions->falter * exp(-distance * distance);
    }

    double x = conditions->is_backward ? label_modules - gone - step : gone;
    double light = 1 - conditions->contrast * ink_between(paper, x, x + step);
    light *= 1 + tilt * (x / label_modules - 0.5);
    light += conditions->glare * exp(-0.5 * pow((x - glare_at) / glare_span, 2));
    light += conditions->noise * conditions->contrast * dice_normal(dice);
    samples[count++] = (uint16_t)fmin(fmax(round(light * paper_level), 0), 4095);
  }
  return count;
}

static uint16_t to_sample(double light) { return (uint16_t)fmin(fmax(round(light), 0), 65535); }

size_t sweep_steadily(const Label *label, int pace, uint16_t *samples) {
  int count = steady_modules * pace;
  for (int i = 0; i < count; i++) {
    samples[i] = to_sample(1000 - 800 * ink_at(label, i / pace - steady_margin));
  }
  return (size_t)count;
}

void relight(uint16_t *samples, size_t count, double gain, double ambient) {
  for (size_t i = 0; i < count; i++) samples[i] = to_sample(samples[i] * gain + ambient);
}

size_t run_on(Dice *dice, uint16_t samples[wand_max_samples], size_t count) {
  double paper = samples[count - 1], before = paper;
  for (int things = (int)dice_between(dice, 0, 4); things > 0; things--) {
    // Half are close to the paper's brightness, where they're the hardest to tell from it.
    double most = dice_between(dice, 0, 1) < 0.5 ? 2 : 100;
    double level = paper * pow(most, dice_between(dice, -0.5, 1));
    double length = pow(3000, dice_between(dice, 0, 1));
    double fade = 1 + length * pow(dice_between(dice, 0, 1), 4);
    double noise = 0.1 * pow(dice_between(dice, 0, 1), 3);
    for (int i = 1; i <= length && count < wand_max_samples; i++) {
      double light = before + (level - before) * fmin(i / fade, 1);
      samples[count++] = to_sample(light * (1 + noise * dice_normal(dice)));
    }
    before = samples[count - 1];
  }
  return count;
}
