// Runs the finder over many noisy skies of each kind, and counts the runs that it gets wrong.
#include <math.h>

#include "receiver.h"
#include "sky.h"

enum { TEN_MINUTES = 2400 };

static bool runs_from_160_to_60(const Found *found, size_t at) {
  return fabs(found->bursts[at].high - 160) <= 3 && fabs(found->bursts[at].low - 60) <= 3;
}

// This is what the sample recorder watches.
static bool sample_sky_has_two_bursts(uint64_t seed) {
  static const Source sources[] = {
    {TRANSMITTER, 0, 600, 108, 88, 1000, 0}, {TRANSMITTER, 0, 600, 145, 145, 300, 0},
    {TRANSMITTER, 110, 25, 121, 121, 100, 0}, {CRACKLE, 90, 0.25, 220, 20, 20, 0},
    {CRACKLE, 122, 0.25, 220, 20, 20, 0}, {CRACKLE, 400, 0.5, 220, 20, 5, 0},
    {SWEEP, 120, 1, 200, 40, 10, -40}, {SWEEP, 240, 8, 160, 60, 3, -0.4},
  };
  Receiver receiver = {CHANNELS, row_seconds, sources, sizeof sources / sizeof *sources, .seed = seed};
  for (row_count = 0; row_count < TEN_MINUTES; row_count++) receiver_read(&receiver, sky[row_count]);
  Found found = watch(true);
  return found.count == 2 && runs_from_160_to_60(&found, 1);
}

static bool faint_burst_crosses_whole(uint64_t seed) {
  double peak = seed % 2 ? 10 : 6;
  draw_noise(1800, &seed);
  draw_sweep(110, 160, 60, -0.4, 8, peak);
  Found found = watch(true);
  return found.count == 1 && runs_from_160_to_60(&found, 0);
}

// A curved burst slows down, and lingers for longer, as it falls.
static void draw_fast_burst(double start, int high, bool is_curved) {
  for (int mhz = high; mhz >= 40; mhz--) {
    double stretch = is_curved ? 100.0 / mhz : 1;
    draw_bell(mhz, start, 0.5 * stretch, 30);
    start += pow(stretch, 1.84) / 40;
  }
}

// A lone curve has its track's rate. A group's is from its ridge, which gives about this share of that.
static const double CURVED_RIDGE_SHARE = 0.62;

// Five fast bursts each begin at their own frequency. One burst has to cover them all, at a rate
// like those that they have alone. One of them may just miss the others, and be reported beside them.
static bool group_is_found(uint64_t seed, double seconds_apart, bool is_curved) {
  int highs[5];
  double fastest = 0, slowest = -INFINITY, highest = 0;
  for (int i = 0; i < 5; i++) {
    highs[i] = 120 + (int)(101 * random_share(&seed));
    draw_noise(340, &seed);
    draw_fast_burst(65, highs[i], is_curved);
    double rate = watch(false).bursts[0].drift_rate * (is_curved ? CURVED_RIDGE_SHARE : 1);
    fastest = fmin(fastest, rate), slowest = fmax(slowest, rate), highest = fmax(highest, highs[i]);
  }

  draw_noise(400, &seed);
  for (int i = 0; i < 5; i++) draw_fast_burst(65 + i * seconds_apart, highs[i], is_curved);
  Found found = watch(false);
  bool is_covered = false;
  for (size_t i = 0; i < found.count && i < MAX_BURSTS; i++) {
    double rate = found.bursts[i].drift_rate;
    if (rate < 1.25 * fastest || rate > 0.75 * slowest) return false;
    is_covered |= found.bursts[i].high >= highest && found.bursts[i].low <= 40;
  }
  return is_covered;
}

static bool straight_group_is_found(uint64_t seed) { return group_is_found(seed, 2, false); }

static bool curved_group_is_found(uint64_t seed) { return group_is_found(seed, 3, true); }

// For two minutes, each second has a crackle on a random part of the band.
static bool storm_is_no_burst(uint64_t seed) {
  draw_noise(760, &seed);
  for (int second = 65; second < 185; second++) {
    int row = 4 * second + (int)(4 * random_share(&seed)), rows = 1 + (int)(2 * random_share(&seed));
    int one = (int)(CHANNELS * random_share(&seed)), other = (int)(CHANNELS * random_share(&seed));
    for (int channel = one < other ? one : other; channel <= one || channel <= other; channel++) {
      for (int i = 0; i < rows; i++) sky[row + i][channel] += 30;
    }
  }
  return watch(seed % 2).count == 0;
}

// These crackles differ in brightness, and last long enough to have a peak.
static bool uneven_storm_is_no_burst(uint64_t seed) {
  draw_noise(760, &seed);
  for (int second = 65; second < 185; second++) {
    int row = 4 * second + (int)(4 * random_share(&seed)), rows = 1 + (int)(4 * random_share(&seed));
    int one = (int)(CHANNELS * random_share(&seed)), other = (int)(CHANNELS * random_share(&seed));
    float power = (float)(5 + 95 * random_share(&seed));
    for (int channel = one < other ? one : other; channel <= one || channel <= other; channel++) {
      for (int i = 0; i < rows; i++) sky[row + i][channel] += power;
    }
  }
  return watch(false).count == 0;
}

// The receiver's gain jumps by about the threshold.
static bool gain_jump_is_no_burst(uint64_t seed) {
  draw_noise(1000, &seed);
  float jump = (float)(1.5 + 3.5 * random_share(&seed));
  for (int row = 260; row < row_count; row++) {
    for (int channel = 0; channel < CHANNELS; channel++) sky[row][channel] += jump;
  }
  return watch(seed % 2).count == 0;
}

// For ten minutes, four readings of each row are spikes.
static bool spikes_are_no_burst(uint64_t seed) {
  bool masks_fm_band = seed % 2;
  draw_noise(TEN_MINUTES, &seed);
  for (int row = 0; row < row_count; row++) {
    for (int i = 0; i < 4; i++) sky[row][(int)(CHANNELS * random_share(&seed))] += 30;
  }
  return watch(masks_fm_band).count == 0;
}

// What keeps spikes out mustn't lose a sweep at 6 times the noise, whether it's fast or slow.
static bool faint_sweep_is_found(uint64_t seed) {
  bool is_fast = seed % 2;
  draw_noise(is_fast ? 340 : 1600, &seed);
  draw_sweep(is_fast ? 70 : 100, 160, 60, is_fast ? -40 : -0.4, is_fast ? 0.5 : 8, 6);
  Found found = watch(false);
  return found.count == 1 && runs_from_160_to_60(&found, 0);
}

int main(void) {
  bool ok = true;
  ok &= passes("The sample recorder's sky", sample_sky_has_two_bursts, 200, 0);
  ok &= passes("A faint burst behind the FM band", faint_burst_crosses_whole, 100, 0);
  ok &= passes("A group of straight bursts", straight_group_is_found, 100, 0);
  ok &= passes("A group of curved bursts", curved_group_is_found, 100, 0);
  ok &= passes("A storm of crackles", storm_is_no_burst, 100, 1);
  ok &= passes("An uneven storm", uneven_storm_is_no_burst, 100, 1);
  ok &= passes("A jump in gain", gain_jump_is_no_burst, 100, 4);
  ok &= passes("Scattered spikes", spikes_are_no_burst, 200, 4);
  ok &= passes("A faint sweep", faint_sweep_is_found, 60, 0);
  return !ok;
}
