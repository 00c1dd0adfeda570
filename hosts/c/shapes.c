// Runs the finder over smooth shapes in noise, and counts the runs that it gets wrong.
#include <math.h>

#include "receiver.h"
#include "sky.h"

// It peaks at `high` MHz at 130 s, and at `low` MHz `delay` seconds later.
typedef struct {
  int high, low;
  double peak, delay, width;
} Shape;

static Found watch_shape(Shape shape, uint64_t *seed) {
  draw_noise(900, seed);
  for (int mhz = shape.high; mhz >= shape.low; mhz--) {
    double x = (double)(shape.high - mhz) / (shape.high - shape.low);
    for (int row = 0; row < row_count; row++) {
      double widths = (row * ROW_SECONDS - 130 - shape.delay * x) / shape.width;
      sky[row][220 - mhz] += (float)(shape.peak * exp(-widths * widths / 2));
    }
  }
  return watch(false);
}

static double between(uint64_t *seed, double low, double high) {
  return low * pow(high / low, random_share(seed));
}

// The shape that a trial tries, unless it draws its own.
static Shape given;

static Shape straight(int high, int low, double drift_rate, double width, double peak) {
  return (Shape){high, low, peak, (low - high) / drift_rate, width};
}

// Returns the rate that's reported as a share of the true one, or 0 if there isn't just one burst.
static double share_of_rate(Shape shape, uint64_t seed) {
  Found found = watch_shape(shape, &seed);
  return found.count == 1 ? found.bursts[0].drift_rate * shape.delay / (shape.low - shape.high) : 0;
}

static bool given_has_its_rate(uint64_t seed) { return fabs(share_of_rate(given, seed) - 1) <= 0.15; }

// It takes at least as long to fall as its width, or it would hardly be seen to fall when it's faint.
static double share_of_drawn_rate(uint64_t seed) {
  int low = (int)between(&seed, 21, 60), high = low + (int)between(&seed, 30, 160);
  double width = between(&seed, 1, 4), peak = between(&seed, 6, 60);
  return share_of_rate((Shape){high, low, peak, width * between(&seed, 1, 6), width}, seed);
}

static bool drawn_has_its_rate(uint64_t seed) { return fabs(share_of_drawn_rate(seed) - 1) <= 0.15; }

// It crosses the band in a few rows, so noise moves its edges as much as its fall does.
static bool faint_fast_has_its_rate(uint64_t seed) {
  double width = between(&seed, 0.5, 0.7), peak = between(&seed, 6, 7);
  Shape shape = {200, 40, peak, between(&seed, 1.2, 1.3), width};
  return fabs(share_of_rate(shape, seed) - 1) <= 0.15;
}

// Small errors spoil a catalog too, if they're all in one direction.
static bool rates_are_right_on_average(uint64_t seed) {
  double total = 0;
  for (uint64_t i = 0; i < 50; i++) total += share_of_drawn_rate(1000 * seed + i);
  return fabs(total / 50 - 1) <= 0.02;
}

static bool given_passes(const char *title, Shape shape, bool (*is_right)(uint64_t seed), int allowed) {
  given = shape;
  return passes(title, is_right, 100, allowed);
}

int main(void) {
  bool ok = true;
  ok &= given_passes("A straight burst, 2 s wide, at 6", straight(200, 40, -40, 2, 6), given_has_its_rate, 5);
  ok &= given_passes("A straight burst, 4 s wide, at 10", straight(200, 40, -40, 4, 10), given_has_its_rate, 5);
  ok &= given_passes("A straight burst, 4 s wide, at 50", straight(200, 40, -40, 4, 50), given_has_its_rate, 5);
  ok &= given_passes("A straight burst from 80 MHz", straight(80, 21, -10, 4, 10), given_has_its_rate, 5);
  ok &= passes("Any straight burst", drawn_has_its_rate, 200, 4);
  ok &= passes("Any faint, fast burst", faint_fast_has_its_rate, 100, 5);
  ok &= passes("The mean rate of fifty straight bursts", rates_are_right_on_average, 1, 0);
  return !ok;
}
