// Runs the finder over fast bursts whose rows come slowly, and counts the runs that it gets wrong.
// Its argument is the number of runs of each given sky. Each drawn kind gets six times as many.
#include <math.h>
#include <stdio.h>
#include <stdlib.h>

#include "receiver.h"
#include "survey.h"

// It lights every channel from `high` MHz down. It takes `slowness` times as long to fall as a usual
// one, and lasts `lingering` times as long.
typedef struct { double start, high, peak, slowness, lingering; } Curve;

static double delay_at(Curve curve, double mhz) {
  return curve.slowness * (pow(mhz, -0.84) - pow(curve.high, -0.84)) / 0.0084;
}

static double curve_power(Curve curve, double mhz, double seconds) {
  double decays = (seconds - curve.start - delay_at(curve, mhz)) / (curve.lingering * 102.3 / pow(mhz, 0.95));
  return mhz > curve.high ? 0 : curve.peak * exp(decays < 0 ? -2 * decays * decays : -decays);
}

static void draw_curve(Curve curve) {
  for (int channel = 0; channel < CHANNELS; channel++) {
    for (int row = 0; row < row_count; row++) sky[row][channel] += (float)curve_power(curve, mhz_of(channel), row * row_seconds);
  }
}

// What a trial's curve adds at its peak, and its slowness.
static double given_peak, given_slowness;

static void watch_given(uint64_t seed) {
  begin_sky(CURVED_BAND, true, (int)(320 / row_seconds), &seed);
  draw_curve((Curve){220 + random_share(&seed), 400, given_peak, given_slowness, 1});
  survey();
}

static bool given_is_found(uint64_t seed) {
  watch_given(seed);
  return reported_count == 1 && reported[0].high_frequency >= 80 && reported[0].low_frequency <= 50;
}

static bool given_is_no_burst(uint64_t seed) { return watch_given(seed), reported_count == 0; }

static bool crackles_are_no_burst(uint64_t seed) {
  begin_sky(CURVED_BAND, true, (int)(320 / row_seconds), &seed);
  for (int i = 0; i < 10; i++) {
    int row = (int)((100 + 20 * i) / row_seconds);
    draw_block(row, row + i % 2, 0, CHANNELS - 1, 200);
  }
  survey();
  return reported_count == 0;
}

// The drawn skies have this many rows, and their light comes in about this row.
enum { ROWS = 400, START_ROW = 300 };

// Returns the band of a receiver that has from four rows a second to one in four seconds.
static Band begin_any_sky(uint64_t *seed) {
  Band band = any_band(seed);
  row_seconds = between(seed, 0.25, 4);
  begin_sky(band, chance(seed, 0.5), ROWS, seed);
  return band;
}

static double any_peak(uint64_t *seed) { return chance(seed, 0.5) ? between(seed, 30, 60) : between(seed, 60, 10000); }

// It takes 4 to 12 rows to fall, and decays in a fifth to the whole of that time at its low end.
static Curve any_curve(uint64_t *seed, Band band) {
  Curve curve = {(START_ROW + random_share(seed)) * row_seconds, band.high, any_peak(seed), 1, 1};
  if (chance(seed, 0.5)) curve.high = between(seed, 150, band.high);
  double seconds = between(seed, 4, 12) * row_seconds;
  curve.slowness = seconds / delay_at(curve, band.low);
  curve.lingering = fmin(seconds * between(seed, 0.2, 1), 8) * pow(band.low, 0.95) / 102.3;
  return curve;
}

// A burst that's bright and slow enough has to be reported if it's over the threshold for three rows
// in each of 24 unmasked channels. Noise only moves that count a little.
static bool is_found_if_it_lingers(void) {
  int lingering = 0;
  for (int channel = 0; channel < CHANNELS; channel++) {
    int bright_rows = 0;
    for (int row = 0; row < row_count; row++) bright_rows += sky[row][channel] > 104;
    lingering += !is_named(channel) && bright_rows >= 3;
  }
  survey();
  return lingering < 24 || reported_count == 1;
}

static bool any_curve_is_found(uint64_t seed) {
  seed = stirred(seed);
  draw_curve(any_curve(&seed, begin_any_sky(&seed)));
  return is_found_if_it_lingers();
}

static bool any_straight_burst_is_found(uint64_t seed) {
  seed = stirred(seed);
  Band band = begin_any_sky(&seed);
  Drawn burst = {.start = (START_ROW + random_share(&seed)) * row_seconds, .high = band.high, .peak = any_peak(&seed)};
  burst.low = between(&seed, band.low, band.high * 0.7);
  burst.rate = (burst.low - burst.high) / (between(&seed, 4, 12) * row_seconds);
  burst.width = fmin(between(&seed, 0.25, 2) * row_seconds, 2);
  burst.rise = (Flank)(3 * random_share(&seed)), burst.decay = (Flank)(2 * random_share(&seed));
  draw_burst(burst);
  return is_found_if_it_lingers();
}

// A crackle comes 3 to 10 rows before the curve's first peak, or after its last.
static bool curve_beside_a_crackle_is_found(uint64_t seed) {
  seed = stirred(seed);
  Band band = begin_any_sky(&seed);
  Curve curve = any_curve(&seed, band);
  draw_curve(curve);
  if (!is_found_if_it_lingers() || reported_count == 0) return true;
  int apart = (int)between(&seed, 3, 10), last = (int)ceil((curve.start + delay_at(curve, band.low)) / row_seconds);
  int row = chance(&seed, 0.5) ? START_ROW - apart : last + apart;
  draw_block(row, row, 0, CHANNELS - 1, between(&seed, 10, 1000));
  survey();
  return reported_count == 1;
}

static bool any_curve_is_no_burst_unless_it_falls(uint64_t seed) {
  seed = stirred(seed);
  Curve curve = any_curve(&seed, begin_any_sky(&seed));
  curve.slowness *= chance(&seed, 0.7) ? 0 : -random_share(&seed);
  draw_curve(curve);
  survey();
  return reported_count == 0;
}

// They come in rows on end, so that some channels are lit for as long as a burst's are.
static bool any_crackles_are_no_burst(uint64_t seed) {
  seed = stirred(seed);
  begin_any_sky(&seed);
  for (int row = START_ROW, end = row + (int)between(&seed, 2, 12); row < end; row++) {
    int count = (int)between(&seed, CHANNELS / 2, CHANNELS), first = (int)((CHANNELS - count) * random_share(&seed));
    draw_block(row, row + chance(&seed, 0.5), first, first + count - 1, between(&seed, 10, 1000));
  }
  survey();
  return reported_count == 0;
}

int main(int argc, char **argv) {
  const struct { const char *title; bool (*is_right)(uint64_t seed); double peak, slowness; } trials[] = {
    {"A curve at 40", given_is_found, 40, 1},
    {"A curve at 300", given_is_found, 300, 1},
    {"A curve at 40 that peaks at once", given_is_no_burst, 40, 0},
    {"A curve at 300 that peaks at once", given_is_no_burst, 300, 0},
    {"A curve at 40 that rises", given_is_no_burst, 40, -1},
    {"A curve at 300 that rises", given_is_no_burst, 300, -1},
    {"Ten crackles", .is_right = crackles_are_no_burst},
  };

  int runs = argc > 1 ? atoi(argv[1]) : 100;
  bool ok = true;
  for (row_seconds = 0.5; row_seconds <= 1; row_seconds *= 2) {
    for (size_t i = 0; i < sizeof trials / sizeof *trials; i++) {
      char title[80];
      snprintf(title, sizeof title, "%s, with rows of %g s", trials[i].title, row_seconds);
      given_peak = trials[i].peak, given_slowness = trials[i].slowness;
      ok &= passes(title, trials[i].is_right, runs, 0);
    }
  }

  runs *= 6;
  ok &= passes("Any curve that takes a few rows to fall", any_curve_is_found, runs, 0);
  ok &= passes("Any straight burst that does", any_straight_burst_is_found, runs, 0);
  ok &= passes("Any such curve beside a crackle", curve_beside_a_crackle_is_found, runs, 0);
  ok &= passes("Any curve that doesn't fall", any_curve_is_no_burst_unless_it_falls, runs, 0);
  ok &= passes("Any run of crackles", any_crackles_are_no_burst, runs, 0);
  return !ok;
}
