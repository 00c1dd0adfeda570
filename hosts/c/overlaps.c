// Runs the finder over bursts that share their channels with other light, and counts the runs that
// it gets wrong. Its argument is the number of runs of each sky.
#include <math.h>
#include <stdio.h>
#include <stdlib.h>

#include "receiver.h"
#include "sky.h"

// It peaks at `high` MHz at START seconds.
typedef struct { int high, low; double drift_rate, deviation, peak, most_seconds; } Sweep;

enum { ROWS = 5000, FIRST_SPOILED = 80 };
static const double START = 130;
static const Sweep FAST = {200, 40, -40, 0.5, 30, 30}, SLOW = {160, 60, -0.4, 8, 30, 360};
static const Sweep BRIGHT = {200, 40, -40, 0.5, 300, INFINITY};

// The sky that a trial tries.
typedef struct {
  const char *title;
  Sweep sweep;
  int burst_count;
  // A spark on every channel, which begins in one of so many rows from START on.
  struct { int rows, latest; } spark;
  // A glow on the sweep's channels from `high` MHz down. With no start, it's in the sweep's wake.
  struct { int high; double power, start, seconds, halving; } glow;
  // A transmitter on so many channels from FIRST_SPOILED up, which stays on.
  struct { size_t width; double start; } transmitter;
} Scene;

static Scene given;

static void draw_block(int first_row, int end_row, int first_channel, int end_channel, float power) {
  for (int row = first_row; row < end_row; row++) {
    for (int channel = first_channel; channel < end_channel; channel++) sky[row][channel] += power;
  }
}

static void draw_glow(void) {
  for (int mhz = given.glow.high; mhz > 0 && mhz >= given.sweep.low; mhz--) {
    double start = given.glow.start ? given.glow.start : START + (mhz - given.sweep.high) / given.sweep.drift_rate;
    for (int row = 0; row < row_count; row++) {
      double since = row * row_seconds - start;
      if (since < 0 || since >= given.glow.seconds) continue;
      sky[row][220 - mhz] += (float)(given.glow.power * (given.glow.halving ? exp2(-since / given.glow.halving) : 1));
    }
  }
}

static void draw_given(uint64_t seed) {
  Sweep sweep = given.sweep;
  draw_noise(ROWS, &seed);
  for (int i = 0; i < given.burst_count; i++) {
    draw_sweep(START + 50 * i, sweep.high, sweep.low, sweep.drift_rate, sweep.deviation, sweep.peak);
  }

  draw_glow();
  int row = (int)(START / row_seconds + given.spark.latest * random_share(&seed));
  draw_block(row, row + given.spark.rows, 0, CHANNELS, 50);
  row = (int)(given.transmitter.start / row_seconds);
  draw_block(row, row_count, FIRST_SPOILED, FIRST_SPOILED + (int)given.transmitter.width, 50);
}

static bool lists_just_the_transmitter(const Found *found, size_t at) {
  size_t width = given.transmitter.width;
  if (found->bursts[at].masked_count != width) return false;
  return width == 0 ||
         (found->bursts[at].first_masked == FIRST_SPOILED && found->bursts[at].last_masked == FIRST_SPOILED + width - 1);
}

static bool is_right(const Found *found, size_t at) {
  Sweep sweep = given.sweep;
  double rate_error = fabs(found->bursts[at].drift_rate / sweep.drift_rate - 1);
  double allowed = given.glow.halving ? INFINITY : given.spark.rows > 0 ? 0.25 : 0.15;
  return fabs(found->bursts[at].high - sweep.high) <= 4 && fabs(found->bursts[at].low - sweep.low) <= 4 &&
         rate_error <= allowed && found->bursts[at].seconds < sweep.most_seconds &&
         lists_just_the_transmitter(found, at);
}

static bool given_comes_back_right(uint64_t seed) {
  draw_given(seed);
  Found found = watch(false);
  bool ok = found.count == (size_t)given.burst_count;
  for (size_t at = 0; ok && at < found.count; at++) ok = is_right(&found, at);
  return ok;
}

int main(int argc, char **argv) {
  const Scene scenes[] = {
    {"A fast burst and a glow in its wake", FAST, 1, .glow = {200, 10, .seconds = 300}},
    {"A fast burst and a glow from before it", FAST, 1, .glow = {200, 10, 120, 300}},
    {"A fast burst and a glow from its middle", FAST, 1, .glow = {200, 10, 132, 300}},
    {"Two fast bursts in a glow", FAST, 2, .glow = {200, 10, 120, 300}},
    {"A slow burst and a glow in its wake", SLOW, 1, .glow = {160, 10, .seconds = 600}},
    {"A bright burst and a fading glow", BRIGHT, 1, .glow = {100, 100, .seconds = INFINITY, .halving = 40}},
    {"A glow with a fast front, alone", FAST, .glow = {200, 10, .seconds = 300}},
    {"A glow from 120 s, alone", FAST, .glow = {200, 10, 120, 300}},
    {"A glow from 132 s, alone", FAST, .glow = {200, 10, 132, 300}},
    {"A glow with a slow front, alone", SLOW, .glow = {160, 10, .seconds = 600}},
    {"A fast burst and a spark of three rows", FAST, 1, .spark = {3, 16}},
    {"A fast burst and a spark of four rows", FAST, 1, .spark = {4, 16}},
    {"A slow burst and a spark of three rows", SLOW, 1, .spark = {3, 1000}},
    {"A slow burst and a spark of four rows", SLOW, 1, .spark = {4, 1000}},
    {"A spark of three rows alone", .spark = {3, 1000}},
    {"A spark of four rows alone", .spark = {4, 1000}},
    {"A transmitter on five channels from 200 s", SLOW, 1, .transmitter = {5, 200}},
    {"A transmitter on five channels from 260 s", SLOW, 1, .transmitter = {5, 260}},
    {"A transmitter on ten channels from 200 s", SLOW, 1, .transmitter = {10, 200}},
    {"A transmitter on ten channels from 260 s", SLOW, 1, .transmitter = {10, 260}},
  };

  int runs = argc > 1 ? atoi(argv[1]) : 100;
  bool ok = true;
  for (size_t i = 0; i < sizeof scenes / sizeof *scenes; i++) {
    given = scenes[i];
    ok &= passes(given.title, given_comes_back_right, runs, runs * (given.burst_count > 0 ? 5 : 1) / 100);
  }
  return !ok;
}
