// Runs the finder over bursts that share their channels with other light, and counts the runs that
// it gets wrong. Its argument is the number of runs of each sky.
#include <math.h>
#include <stdio.h>
#include <stdlib.h>

#include "receiver.h"
#include "sky.h"

// It peaks at `high` MHz at START seconds.
typedef struct { int high, low; double drift_rate, deviation, most_seconds; } Sweep;

static const double START = 130;
static const Sweep FAST = {200, 40, -40, 0.5, 30}, SLOW = {160, 60, -0.4, 8, 360};

// The sky that a trial tries.
typedef struct {
  const char *title;
  Sweep sweep;
  int burst_count;
  // A spark on every channel, which begins in one of so many rows from START on.
  struct { int rows, latest; } spark;
} Scene;

static Scene given;

static void draw_block(int first_row, int end_row, int first_channel, int end_channel, float power) {
  for (int row = first_row; row < end_row; row++) {
    for (int channel = first_channel; channel < end_channel; channel++) sky[row][channel] += power;
  }
}

static void draw_given(uint64_t seed) {
  Sweep sweep = given.sweep;
  draw_noise(MAX_ROWS, &seed);
  for (int i = 0; i < given.burst_count; i++) {
    draw_sweep(START + 50 * i, sweep.high, sweep.low, sweep.drift_rate, sweep.deviation, 30);
  }

  int row = (int)(START / ROW_SECONDS + given.spark.latest * random_share(&seed));
  draw_block(row, row + given.spark.rows, 0, CHANNELS, 50);
}

static bool is_right(const Found *found, size_t at) {
  Sweep sweep = given.sweep;
  double rate_error = fabs(found->bursts[at].drift_rate / sweep.drift_rate - 1);
  return fabs(found->bursts[at].high - sweep.high) <= 4 && fabs(found->bursts[at].low - sweep.low) <= 4 &&
         rate_error <= (given.spark.rows > 0 ? 0.25 : 0.15) && found->bursts[at].seconds < sweep.most_seconds &&
         found->bursts[at].masked_count == 0;
}

static bool given_comes_back_right(uint64_t seed) {
  draw_given(seed);
  Found found = watch(false);
  bool ok = found.count == (size_t)given.burst_count;
  for (size_t at = 0; ok && at < found.count; at++) ok = is_right(&found, at);
  return ok;
}

int main(int argc, char **argv) {
  const Scene scenes[] = {
    {"A fast burst and a spark of three rows", FAST, 1, .spark = {3, 16}},
    {"A fast burst and a spark of four rows", FAST, 1, .spark = {4, 16}},
    {"A slow burst and a spark of three rows", SLOW, 1, .spark = {3, 1000}},
    {"A slow burst and a spark of four rows", SLOW, 1, .spark = {4, 1000}},
    {"A spark of three rows alone", .spark = {3, 1000}},
    {"A spark of four rows alone", .spark = {4, 1000}},
  };

  int runs = argc > 1 ? atoi(argv[1]) : 100;
  bool ok = true;
  for (size_t i = 0; i < sizeof scenes / sizeof *scenes; i++) {
    given = scenes[i];
    ok &= passes(given.title, given_comes_back_right, runs, runs * (given.burst_count > 0 ? 5 : 1) / 100);
  }
  return !ok;
}
