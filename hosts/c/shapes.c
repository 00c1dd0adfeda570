// Runs the finder over smooth shapes in noise, and counts the runs that it gets wrong.
#include <math.h>
#include <stdio.h>

#include "receiver.h"
#include "sky.h"

// How a shape rises to its peak, or falls from it.
typedef enum { BELL, EXPONENTIAL, SHEER } Flank;

static double share_of_peak(Flank flank, double widths) {
  return flank == BELL ? exp(-widths * widths / 2) : flank == EXPONENTIAL ? exp(-widths / 2) : 0;
}

// It peaks at `high` MHz at 130 s, and at `low` MHz `delay` seconds later. Its width there is
// `widening` seconds more.
typedef struct {
  int high, low;
  double peak, delay, width, widening;
  Flank rise, decay;
  bool is_clipped;  // The receiver gives no reading over 255.
} Shape;

static Found watch_shape(Shape shape, uint64_t *seed) {
  draw_noise(900, seed);
  for (int mhz = shape.high; mhz >= shape.low; mhz--) {
    double x = (double)(shape.high - mhz) / (shape.high - shape.low);
    for (int row = 0; row < row_count; row++) {
      double widths = (row * row_seconds - 130 - shape.delay * x) / (shape.width + shape.widening * x);
      float *reading = &sky[row][220 - mhz];
      *reading += (float)(shape.peak * share_of_peak(widths < 0 ? shape.rise : shape.decay, fabs(widths)));
      if (shape.is_clipped) *reading = fminf(*reading, 255);
    }
  }
  return watch(false);
}

static double between(uint64_t *seed, double low, double high) {
  return low * pow(high / low, random_share(seed));
}

// The shape that a trial tries, unless it draws its own.
static Shape given;

static Shape straight(int high, int low, double drift_rate, double width, double peak) {
  return (Shape){high, low, peak, (low - high) / drift_rate, .width = width};
}

static Shape widening(double peak, double delay) {
  return (Shape){200, 40, peak, delay, .width = 0.5, .widening = 1.5, .decay = EXPONENTIAL};
}

// Returns the rate that's reported as a share of the true one, or 0 if there isn't just one burst.
static double share_of_rate(Shape shape, uint64_t seed) {
  Found found = watch_shape(shape, &seed);
  return found.count == 1 ? found.bursts[0].drift_rate * shape.delay / (shape.low - shape.high) : 0;
}

static bool given_has_its_rate(uint64_t seed) { return fabs(share_of_rate(given, seed) - 1) <= 0.15; }

// It takes at least as long to fall as its width, or it would hardly be seen to fall when it's faint.
static double share_of_drawn_rate(uint64_t seed) {
  int low = (int)between(&seed, 21, 60), high = low + (int)between(&seed, 30, 160);
  double width = between(&seed, 1, 4), peak = between(&seed, 6, 60);
  return share_of_rate((Shape){high, low, peak, width * between(&seed, 1, 6), .width = width}, seed);
}

static bool drawn_has_its_rate(uint64_t seed) { return fabs(share_of_drawn_rate(seed) - 1) <= 0.15; }

// It crosses the band in a few rows, so noise moves its edges as much as its fall does.
static bool faint_fast_has_its_rate(uint64_t seed) {
  double width = between(&seed, 0.5, 0.7), peak = between(&seed, 6, 7);
  Shape shape = {200, 40, peak, between(&seed, 1.2, 1.3), .width = width};
  return fabs(share_of_rate(shape, seed) - 1) <= 0.15;
}

// Small errors spoil a catalog too, if they're all in one direction.
static bool rates_are_right_on_average(uint64_t seed) {
  double total = 0;
  for (uint64_t i = 0; i < 50; i++) total += share_of_drawn_rate(1000 * seed + i);
  return fabs(total / 50 - 1) <= 0.02;
}

static bool is_found(Shape shape, uint64_t seed) {
  Found found = watch_shape(shape, &seed);
  return found.count == 1 && fabs(found.bursts[0].high - shape.high) <= 3 && fabs(found.bursts[0].low - shape.low) <= 3;
}

static bool given_is_found(uint64_t seed) { return is_found(given, seed); }

static bool given_is_no_burst(uint64_t seed) { return watch_shape(given, &seed).count == 0; }

// It's up to four times as wide at its low end, and has no peak or delay yet.
static Shape drawn_outline(uint64_t *seed) {
  Shape shape = {.low = (int)between(seed, 21, 60)};
  shape.high = shape.low + (int)between(seed, 30, 160);
  shape.width = between(seed, 0.3, 1);
  shape.widening = shape.width * 3 * random_share(seed);
  shape.rise = (Flank)(3 * random_share(seed));
  shape.decay = (Flank)(2 * random_share(seed));
  shape.is_clipped = random_share(seed) < 0.5;
  return shape;
}

static bool drawn_is_found_at_any_brightness(uint64_t seed) {
  Shape shape = drawn_outline(&seed);
  shape.delay = (shape.width + shape.widening) * between(&seed, 2, 6);
  for (shape.peak = between(&seed, 10, 40); shape.peak <= 10000; shape.peak *= 4) {
    if (!is_found(shape, seed)) return false;
  }
  return true;
}

static bool drawn_is_no_burst_unless_it_falls(uint64_t seed) {
  Shape shape = drawn_outline(&seed);
  shape.delay = random_share(&seed) < 0.7 ? 0 : -between(&seed, 0.2, 5);
  shape.peak = between(&seed, 6, 10000);
  return watch_shape(shape, &seed).count == 0;
}

static bool given_passes(const char *title, Shape shape, bool (*is_right)(uint64_t seed), int allowed) {
  given = shape;
  return passes(title, is_right, 100, allowed);
}

int main(void) {
  bool ok = true;
  ok &= given_passes("A straight burst, 2 s wide, at 6", straight(200, 40, -40, 2, 6), given_has_its_rate, 5);
  ok &= given_passes("A straight burst, 4 s wide, at 10", straight(200, 40, -40, 4, 10), given_has_its_rate, 5);
  ok &= given_passes("A straight burst, 4 s wide, at 50", straight(200, 40, -40, 4, 50), given_has_its_rate, 5);
  ok &= given_passes("A straight burst from 80 MHz", straight(80, 21, -10, 4, 10), given_has_its_rate, 5);
  ok &= passes("Any straight burst", drawn_has_its_rate, 200, 4);
  ok &= passes("Any faint, fast burst", faint_fast_has_its_rate, 100, 5);
  ok &= passes("The mean rate of fifty straight bursts", rates_are_right_on_average, 1, 0);

  char title[80];
  const double peaks[] = {10, 30, 300, 100, 10000};
  for (int i = 0; i < 5; i++) {
    snprintf(title, sizeof title, "A widening burst at %g", peaks[i]);
    ok &= given_passes(title, widening(peaks[i], 4), given_is_found, 5);
  }
  Shape clipped = widening(300, 4);
  clipped.is_clipped = true;
  ok &= given_passes("A widening burst that's clipped", clipped, given_is_found, 5);
  ok &= passes("Any burst, ever brighter", drawn_is_found_at_any_brightness, 100, 2);

  for (int i = 0; i < 3; i++) {
    Shape flash = widening(peaks[i], 0);
    flash.rise = SHEER;
    snprintf(title, sizeof title, "A shape that peaks at once, at %g", peaks[i]);
    ok &= given_passes(title, widening(peaks[i], 0), given_is_no_burst, 1);
    snprintf(title, sizeof title, "A shape that climbs, at %g", peaks[i]);
    ok &= given_passes(title, widening(peaks[i], -2), given_is_no_burst, 1);
    snprintf(title, sizeof title, "A flash at %g", peaks[i]);
    ok &= given_passes(title, flash, given_is_no_burst, 1);
  }
  ok &= passes("Any widening shape that doesn't fall", drawn_is_no_burst_unless_it_falls, 400, 4);
  return !ok;
}
