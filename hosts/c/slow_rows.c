// Runs the finder over fast bursts whose rows come slowly, and counts the runs that it gets wrong.
// Its argument is the number of runs of each sky.
#include <math.h>
#include <stdio.h>
#include <stdlib.h>

#include "receiver.h"
#include "survey.h"

// It lights every channel from `high` MHz down. It takes `slowness` times as long to fall as a usual
// one, and lasts `lingering` times as long.
typedef struct { double start, high, peak, slowness, lingering; } Curve;

static double delay_at(Curve curve, double mhz) {
  return curve.slowness * (pow(mhz, -0.84) - pow(curve.high, -0.84)) / 0.0084;
}

static double curve_power(Curve curve, double mhz, double seconds) {
  double decays = (seconds - curve.start - delay_at(curve, mhz)) / (curve.lingering * 102.3 / pow(mhz, 0.95));
  return mhz > curve.high ? 0 : curve.peak * exp(decays < 0 ? -2 * decays * decays : -decays);
}

static void draw_curve(Curve curve) {
  for (int channel = 0; channel < CHANNELS; channel++) {
    for (int row = 0; row < row_count; row++) sky[row][channel] += (float)curve_power(curve, mhz_of(channel), row * row_seconds);
  }
}

// What a trial's curve adds at its peak, and its slowness.
static double given_peak, given_slowness;

static void watch_given(uint64_t seed) {
  begin_sky(CURVED_BAND, true, (int)(320 / row_seconds), &seed);
  draw_curve((Curve){220 + random_share(&seed), 400, given_peak, given_slowness, 1});
  survey();
}

static bool given_is_found(uint64_t seed) {
  watch_given(seed);
  return reported_count == 1 && reported[0].high_frequency >= 80 && reported[0].low_frequency <= 50;
}

static bool given_is_no_burst(uint64_t seed) { return watch_given(seed), reported_count == 0; }

static bool crackles_are_no_burst(uint64_t seed) {
  begin_sky(CURVED_BAND, true, (int)(320 / row_seconds), &seed);
  for (int i = 0; i < 10; i++) {
    int row = (int)((100 + 20 * i) / row_seconds);
    draw_block(row, row + i % 2, 0, CHANNELS - 1, 200);
  }
  survey();
  return reported_count == 0;
}

int main(int argc, char **argv) {
  const struct { const char *title; bool (*is_right)(uint64_t seed); double peak, slowness; } trials[] = {
    {"A curve at 40", given_is_found, 40, 1},
    {"A curve at 300", given_is_found, 300, 1},
    {"A curve at 40 that peaks at once", given_is_no_burst, 40, 0},
    {"A curve at 300 that peaks at once", given_is_no_burst, 300, 0},
    {"A curve at 40 that rises", given_is_no_burst, 40, -1},
    {"A curve at 300 that rises", given_is_no_burst, 300, -1},
    {"Ten crackles", .is_right = crackles_are_no_burst},
  };

  int runs = argc > 1 ? atoi(argv[1]) : 100;
  bool ok = true;
  for (row_seconds = 0.5; row_seconds <= 1; row_seconds *= 2) {
    for (size_t i = 0; i < sizeof trials / sizeof *trials; i++) {
      char title[80];
      snprintf(title, sizeof title, "%s, with rows of %g s", trials[i].title, row_seconds);
      given_peak = trials[i].peak, given_slowness = trials[i].slowness;
      ok &= passes(title, trials[i].is_right, runs, 0);
    }
  }
  return !ok;
}
