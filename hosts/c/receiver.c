#include "receiver.h"

#include <math.h>

static const double NOISE_DB = 0.1;

double random_share(uint64_t *seed) {
  *seed = *seed * 6364136223846793005u + 1442695040888963407u;
  return (double)(*seed >> 11) * 0x1p-53;
}

double random_normal(uint64_t *seed) {
  double radius = sqrt(-2 * log(1 - random_share(seed)));
  return radius * cos(2 * M_PI * random_share(seed));
}

double receiver_frequency(const Receiver *receiver, size_t channel) {
  return 220 - 200.0 * (double)channel / (double)receiver->channel_count;
}

static double power_from(const Source *source, double now, double mhz) {
  if (mhz < source->low || mhz > source->high) return 0;
  double since = now - source->start;
  if (source->kind != SWEEP) return since >= 0 && since < source->seconds ? source->power : 0;

  // A sweep rises and falls in a bell curve, whose width at half its height is `seconds`.
  double from_peak = (since - (mhz - source->high) / source->drift_rate) / source->seconds;
  return fabs(from_peak) > 3 ? 0 : source->power * exp2(-4 * from_peak * from_peak);
}

void receiver_read(Receiver *receiver, float *readings) {
  double now = (double)receiver->next_row++ * receiver->row_seconds;
  for (size_t channel = 0; channel < receiver->channel_count; channel++) {
    double mhz = receiver_frequency(receiver, channel), power = 1;
    for (size_t i = 0; i < receiver->source_count; i++) {
      power += power_from(&receiver->sources[i], now, mhz);
    }
    double gain = -80 - mhz / 40 + 0.3 * sin(mhz / 5);
    readings[channel] = (float)(gain + 10 * log10(power) + NOISE_DB * random_normal(&receiver->seed));
  }
}
