// Measures bursts in noisy skies, and counts the runs that the finder gets wrong. Its argument is
// the number of runs of each sky.
#include <math.h>
#include <stdio.h>
#include <stdlib.h>

#include "receiver.h"
#include "survey.h"

enum { ROWS = 1800 };

static Drawn fast(double start, double width) { return (Drawn){false, start, 200, 40, -40, width, 30, BELL, BELL}; }

static Drawn slow(double peak) { return (Drawn){false, 130, 160, 60, -0.4, 8, peak, BELL, BELL}; }

static Drawn curved(double start, double high, double peak) {
  return (Drawn){.is_curved = true, .start = start, .high = high, .peak = peak};
}

static bool is_within(double value, double wanted, double share) { return fabs(value / wanted - 1) <= share; }

static bool has_rate_at(const burstfinder_Track *track, double mhz, double wanted) {
  burstfinder_F64OrNone rate = burstfinder_Track_rate_at(track, mhz);
  return rate.is_some && is_within(rate.value, wanted, 0.2);
}

static bool has_peak(const burstfinder_Burst *burst, double least) {
  return burst->peak.is_some && burst->peak.value.strength >= least && burst->peak.value.strength <= least + 6;
}

// What a trial's burst adds at its peak, and the highest reading that the receiver gives.
static double given_peak, given_ceiling;

static bool curve_has_its_rates(uint64_t seed) {
  begin_sky(CURVED_BAND, true, 700, &seed);
  draw_burst(curved(100 + random_share(&seed), 400, given_peak));
  clip_at(given_ceiling);
  survey();
  if (!is_tracked(every_channel, 0.15)) return false;
  const burstfinder_Track *track = &reported[0].tracks.data[0];
  return is_within(track->rate, -128, 0.15) && has_rate_at(track, 140, -86.5) && has_rate_at(track, 60, -18.4);
}

static bool slow_crosses_transmitters(uint64_t seed) {
  begin_sky(STRAIGHT_BAND, true, ROWS, &seed);
  draw_burst(slow(given_peak));
  draw_block(800, ROWS, 90, 94, 50);
  survey();
  return is_tracked(every_channel, 0.15) && strongest() <= given_peak + 6;
}

static bool beside_the_crackle(const Drawn *burst, double mhz) { return (void)burst, mhz > 140 || mhz < 100; }

static bool fast_crosses_a_crackle(uint64_t seed) {
  begin_sky(STRAIGHT_BAND, false, ROWS, &seed);
  draw_burst(fast(130, 1));
  draw_block(528, 528, 0, CHANNELS - 1, 200);
  survey();
  return is_tracked(beside_the_crackle, 0.15) && strongest() <= 36;
}

static bool fast_has_spikes(uint64_t seed) {
  begin_sky(STRAIGHT_BAND, false, ROWS, &seed);
  draw_burst(fast(130, 1));
  for (int channel = 30; channel <= 170; channel += 20) {
    sky[lround(peak_time(drawn[0], mhz_of(channel)) / row_seconds)][channel] += 200;
  }
  survey();
  return is_tracked(every_channel, 0.15) && strongest() <= 36;
}

static bool slow_crosses_a_spark(uint64_t seed) {
  begin_sky(STRAIGHT_BAND, false, ROWS, &seed);
  draw_burst(slow(30));
  draw_block(1000, 1003, 0, CHANNELS - 1, 200);
  survey();
  return is_tracked(every_channel, 0.15) && strongest() <= 36;
}

static bool straight_group_is_tracked(uint64_t seed) {
  begin_sky(STRAIGHT_BAND, false, ROWS, &seed);
  for (int i = 0; i < 50; i++) draw_burst(fast(130 + 4 * i, 1));
  survey();
  return is_tracked(every_channel, 0.15);
}

static bool above_the_fm_band(const Drawn *burst, double mhz) { return (void)burst, mhz > 108; }

static bool curved_group_is_tracked(uint64_t seed) {
  begin_sky(CURVED_BAND, true, ROWS, &seed);
  for (int i = 0; i < 40; i++) {
    double start = 100 + 5 * i + random_share(&seed), high = 200 + 200 * random_share(&seed);
    draw_burst(curved(start, high, 15 + 45 * random_share(&seed)));
  }
  survey();
  return is_tracked(above_the_fm_band, 0.25);
}

// The slow burst is the first that's drawn.
static bool away_from_crossings(const Drawn *burst, double mhz) {
  for (const Drawn *other = drawn + 1; other < drawn + drawn_count; other++) {
    bool meets = mhz <= drawn->high && mhz >= drawn->low && fabs(peak_time(*drawn, mhz) - other->start) <= 20;
    if (meets && (burst == drawn || burst == other)) return false;
  }
  return true;
}

static bool fast_ones_cross_a_slow_one(uint64_t seed) {
  begin_sky(STRAIGHT_BAND, false, ROWS, &seed);
  draw_burst(slow(30));
  for (int start = 180; start <= 320; start += 70) draw_burst(fast(start, 0.5));
  survey();
  return is_tracked(away_from_crossings, 0.15) && reported_count == 1 && is_within(reported[0].drift_rate, -0.4, 0.15);
}

static bool separate_bursts_stay_apart(uint64_t seed) {
  begin_sky(STRAIGHT_BAND, false, ROWS, &seed);
  draw_burst(slow(30));
  draw_burst((Drawn){false, 350, 200, 120, -40, 0.5, 100, BELL, BELL});
  survey();
  return is_tracked(every_channel, 0.15) && reported_count == 2 &&
         reported[0].tracks.data == track_of(&drawn[1], every_channel, 0.15) && has_peak(&reported[0], 100) &&
         reported[1].tracks.data == track_of(&drawn[0], every_channel, 0.15) && has_peak(&reported[1], 30);
}

static bool glow_counts_toward_strength(uint64_t seed) {
  begin_sky(STRAIGHT_BAND, false, 2400, &seed);
  draw_burst(fast(130, 0.5));
  draw_block(480, 1679, 20, 180, 10);
  survey();
  if (!is_tracked(every_channel, 0.15)) return false;
  for (size_t at = 0; at < reported[0].levels.size; at++) {
    if (fabs(reported[0].levels.data[at] - 100) > 0.5 || fabs(reported[0].noises.data[at] - 1) > 0.5) return false;
  }
  return has_peak(&reported[0], 40);
}

static bool before_the_flush(const Drawn *burst, double mhz) { return (void)burst, mhz >= 120; }

static bool flush_cuts_a_track(uint64_t seed) {
  begin_sky(STRAIGHT_BAND, false, 1020, &seed);
  draw_burst(slow(30));
  survey();
  if (!is_tracked(before_the_flush, 0.15)) return false;
  burstfinder_PointList points = reported[0].tracks.data[0].points;
  return points.data[points.size - 1].frequency >= 108;
}

int main(int argc, char **argv) {
  const struct { const char *title; bool (*is_right)(uint64_t seed); double peak, ceiling; } trials[] = {
    {"A curved burst at 20", curve_has_its_rates, 20, INFINITY},
    {"A curved burst at 100", curve_has_its_rates, 100, INFINITY},
    {"A curved burst at 10,000", curve_has_its_rates, 10000, INFINITY},
    {"A curved burst at 300, clipped", curve_has_its_rates, 300, 255},
    {"A slow burst at 10, and transmitters", slow_crosses_transmitters, .peak = 10},
    {"A slow burst at 30, and transmitters", slow_crosses_transmitters, .peak = 30},
    {"A fast burst and a crackle", .is_right = fast_crosses_a_crackle},
    {"A fast burst and spikes", .is_right = fast_has_spikes},
    {"A slow burst and a spark", .is_right = slow_crosses_a_spark},
    {"50 straight bursts", .is_right = straight_group_is_tracked},
    {"40 curved bursts", .is_right = curved_group_is_tracked},
    {"A slow burst that three fast ones cross", .is_right = fast_ones_cross_a_slow_one},
    {"A fast burst in a slow one's rectangle", .is_right = separate_bursts_stay_apart},
    {"A fast burst in a glow", .is_right = glow_counts_toward_strength},
    {"A slow burst that's flushed", .is_right = flush_cuts_a_track},
  };

  int runs = argc > 1 ? atoi(argv[1]) : 100;
  bool ok = true;
  for (size_t i = 0; i < sizeof trials / sizeof *trials; i++) {
    given_peak = trials[i].peak, given_ceiling = trials[i].ceiling;
    ok &= passes(trials[i].title, trials[i].is_right, runs, runs * 5 / 100);
  }
  return !ok;
}
