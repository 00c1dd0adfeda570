// Runs the finder over fast bursts that curve as real ones do, and counts the runs that it gets wrong.
#include <math.h>
#include <stdio.h>

#include "receiver.h"
#include "sky.h"

// It runs from `high` MHz to the bottom of the band, and slows down and lingers as it falls.
typedef struct {
  Band band;
  bool masks_fm_band;
  double high, peak;
  double slowness;  // It takes this many times as long to fall as a usual one.
  bool is_clipped;  // The receiver gives no reading over 255.
} Curve;

// Its high channels all peak within a row or two, so it matters where in a row it starts.
static Found watch_curve(Curve curve, uint64_t seed) {
  draw_noise(480, &seed);
  double start = 70 + row_seconds * random_share(&seed);
  for (int channel = 0; channel < CHANNELS; channel++) {
    double mhz = frequency_in(curve.band, channel);
    if (mhz > curve.high) continue;
    double middle = start + curve.slowness * (pow(mhz, -0.84) - pow(curve.high, -0.84)) / 0.0084;
    double decay = fmax(pow(10, 7.71) / pow(mhz * 1e6, 0.95), 0.25);
    for (int row = 240; row < row_count; row++) {
      double decays = (row * row_seconds - middle) / decay;
      sky[row][channel] += (float)(curve.peak * exp(decays < 0 ? -2 * decays * decays : -decays));
      if (curve.is_clipped) sky[row][channel] = fminf(sky[row][channel], 255);
    }
  }
  return watch_band(curve.band, curve.masks_fm_band);
}

static bool is_found(Curve curve, uint64_t seed) {
  Found found = watch_curve(curve, seed);
  double three_channels = curve.band.high - frequency_in(curve.band, 3);
  return found.count == 1 && fabs(found.bursts[0].high - curve.high) <= three_channels &&
         fabs(found.bursts[0].low - curve.band.low) <= three_channels;
}

// The curve that a trial tries, unless it draws its own.
static Curve given;

static bool given_is_found(uint64_t seed) { return is_found(given, seed); }

static bool given_passes(Band band, double high, bool masks_fm_band, double peak, int allowed) {
  char title[80];
  snprintf(title, sizeof title, "A curved burst from %g to %g MHz, at %g", high, band.low, peak);
  given = (Curve){band, masks_fm_band, high, peak, .slowness = 1};
  return passes(title, given_is_found, 200, allowed);
}

// It has no peak or slowness yet.
static Curve drawn_outline(uint64_t *seed) {
  static const Band bands[] = {{220, 21}, {400, 45}, {870, 45}};
  random_share(seed);  // A small seed's first number is much like the next seed's.
  Curve curve = {bands[(int)(3 * random_share(seed))], .masks_fm_band = random_share(seed) < 0.5};
  curve.high = 150 + (curve.band.high - 150) * random_share(seed);
  curve.is_clipped = random_share(seed) < 0.3;
  return curve;
}

static bool drawn_is_found_at_any_brightness(uint64_t seed) {
  Curve curve = drawn_outline(&seed);
  curve.slowness = 1 + random_share(&seed);
  for (curve.peak = 30 + 90 * random_share(&seed); curve.peak <= 10000; curve.peak *= 4) {
    if (!is_found(curve, seed)) return false;
  }
  return true;
}

static bool drawn_is_no_burst_unless_it_falls(uint64_t seed) {
  Curve curve = drawn_outline(&seed);
  curve.slowness = random_share(&seed) < 0.7 ? 0 : -random_share(&seed);
  curve.peak = 6 * pow(10000 / 6.0, random_share(&seed));
  return watch_curve(curve, seed).count == 0;
}

int main(void) {
  bool ok = true;
  const Band wide = {400, 45};
  ok &= given_passes(wide, 400, false, 100, 0);
  ok &= given_passes(wide, 400, false, 300, 0);
  ok &= given_passes(wide, 400, false, 1000, 0);
  ok &= given_passes(wide, 150, true, 10, 4);
  ok &= given_passes(wide, 150, true, 300, 0);
  ok &= given_passes(wide, 150, true, 10000, 0);
  ok &= given_passes((Band){220, 21}, 220, true, 1000, 0);
  ok &= given_passes((Band){870, 45}, 870, false, 20, 0);  // Its top half looks like a spark.
  ok &= passes("Any curved burst, ever brighter", drawn_is_found_at_any_brightness, 200, 2);
  ok &= passes("Any curve that doesn't fall", drawn_is_no_burst_unless_it_falls, 400, 4);
  return !ok;
}
