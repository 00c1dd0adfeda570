// Runs the finder over many noisy skies of each kind, and counts the runs that it gets wrong.
#include <math.h>
#include <stdio.h>

#include "burstfinder.h"
#include "receiver.h"

enum { CHANNELS = 200, MAX_ROWS = 2400, MAX_BURSTS = 8 };
static const double ROW_SECONDS = 0.25;

// Channel c is at 220 - c MHz.
static float sky[MAX_ROWS][CHANNELS];
static int row_count;

// The noise has a standard deviation of 1.
static void draw_noise(int rows, uint64_t *seed) {
  for (row_count = 0; row_count < rows; row_count++) {
    for (int channel = 0; channel < CHANNELS; channel++) sky[row_count][channel] = (float)(100 + random_normal(seed));
  }
}

// Adds a bell curve in time to one channel. Times are in seconds.
static void draw_bell(int mhz, double middle, double deviation, double peak) {
  for (int row = 0; row < row_count; row++) {
    double from_peak = (row * ROW_SECONDS - middle) / deviation;
    if (fabs(from_peak) < 5) sky[row][220 - mhz] += (float)(peak * exp(-from_peak * from_peak / 2));
  }
}

static void draw_sweep(double start, int high, int low, double drift_rate, double deviation, double peak) {
  for (int mhz = high; mhz >= low; mhz--) draw_bell(mhz, start + (mhz - high) / drift_rate, deviation, peak);
}

// All of the bursts are counted, and the first few are kept, without their cutouts.
typedef struct {
  size_t count;
  struct { double high, low, drift_rate; } bursts[MAX_BURSTS];
} Found;

static void keep(Found *found, burstfinder_BurstList bursts) {
  for (size_t i = 0; i < bursts.size; i++, found->count++) {
    if (found->count >= MAX_BURSTS) continue;
    found->bursts[found->count].high = bursts.data[i].high_frequency;
    found->bursts[found->count].low = bursts.data[i].low_frequency;
    found->bursts[found->count].drift_rate = bursts.data[i].drift_rate;
  }
  burstfinder_drop_BurstList(&bursts);
}

static Found watch(bool masks_fm_band) {
  double frequencies[CHANNELS];
  int64_t masked[CHANNELS];
  size_t masked_count = 0;
  for (int channel = 0; channel < CHANNELS; channel++) {
    frequencies[channel] = 220 - channel;
    if (masks_fm_band && channel >= 112 && channel <= 132) masked[masked_count++] = channel;
  }

  burstfinder_Settings settings = burstfinder_Settings_standard(ROW_SECONDS, 0.01);
  burstfinder_Finder finder = burstfinder_Finder_new(
    (burstfinder_F64Slice){frequencies, CHANNELS}, (burstfinder_IntSlice){masked, masked_count}, &settings).ok;
  Found found = {0};
  for (int row = 0; row < row_count; row++) {
    keep(&found, burstfinder_Finder_push(&finder, (burstfinder_F32Slice){sky[row], CHANNELS}).ok);
  }
  keep(&found, burstfinder_Finder_flush(&finder));
  burstfinder_drop_Finder(&finder);
  return found;
}

static bool runs_from_160_to_60(const Found *found, size_t at) {
  return fabs(found->bursts[at].high - 160) <= 3 && fabs(found->bursts[at].low - 60) <= 3;
}

// This is what the sample recorder watches.
static bool sample_sky_has_two_bursts(uint64_t seed) {
  static const Source sources[] = {
    {TRANSMITTER, 0, 600, 108, 88, 1000, 0}, {TRANSMITTER, 0, 600, 145, 145, 300, 0},
    {TRANSMITTER, 110, 25, 121, 121, 100, 0}, {CRACKLE, 90, 0.25, 220, 20, 20, 0},
    {CRACKLE, 122, 0.25, 220, 20, 20, 0}, {CRACKLE, 400, 0.5, 220, 20, 5, 0},
    {SWEEP, 120, 1, 200, 40, 10, -40}, {SWEEP, 240, 8, 160, 60, 3, -0.4},
  };
  Receiver receiver = {CHANNELS, ROW_SECONDS, sources, sizeof sources / sizeof *sources, .seed = seed};
  for (row_count = 0; row_count < MAX_ROWS; row_count++) receiver_read(&receiver, sky[row_count]);
  Found found = watch(true);
  return found.count == 2 && runs_from_160_to_60(&found, 1);
}

static bool faint_burst_crosses_whole(uint64_t seed) {
  double peak = seed % 2 ? 10 : 6;
  draw_noise(1800, &seed);
  draw_sweep(110, 160, 60, -0.4, 8, peak);
  Found found = watch(true);
  return found.count == 1 && runs_from_160_to_60(&found, 0);
}

// Tries a kind of sky with each seed from 1 to `runs`.
static bool passes(const char *title, bool (*is_right)(uint64_t seed), int runs, int allowed) {
  int wrong = 0;
  for (int seed = 1; seed <= runs; seed++) wrong += !is_right((uint64_t)seed);
  printf("%s%s: wrong in %d of %d runs\n", wrong > allowed ? "FAILED: " : "", title, wrong, runs);
  return wrong <= allowed;
}

int main(void) {
  bool ok = true;
  ok &= passes("The sample recorder's sky", sample_sky_has_two_bursts, 200, 0);
  ok &= passes("A faint burst behind the FM band", faint_burst_crosses_whole, 100, 0);
  return !ok;
}
