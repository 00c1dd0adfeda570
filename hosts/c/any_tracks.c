// Draws bursts of many kinds, alone and together, and counts the runs in which one that shows isn't
// followed. Its argument is the number of runs of each kind.
#include <math.h>
#include <stdio.h>
#include <stdlib.h>

#include "receiver.h"
#include "survey.h"

// Says whether the light dips below half of what a burst adds, before another's peak is reached.
static bool dips(const Drawn *burst, double mhz, int direction) {
  double top = peak_time(*burst, mhz);
  for (int row = (int)lround(top / row_seconds) + direction; row >= 0 && row < row_count; row += direction) {
    double light = 0, seconds = row * row_seconds;
    for (const Drawn *each = drawn; each < drawn + drawn_count; each++) {
      double power = power_at(*each, mhz, seconds);
      if (each != burst && power > each->peak * 0.9) return false;
      light += power;
    }
    if (light < burst->peak / 2) return true;
  }
  return false;
}

// Only what's reported can be measured.
static bool is_reported(const Drawn *burst, double mhz) {
  int64_t row = lround(peak_time(*burst, mhz) / row_seconds);
  for (const burstfinder_Burst *each = reported; each < reported + reported_count; each++) {
    bool has_row = row >= each->area.first_row && row <= each->area.last_row;
    if (has_row && mhz >= each->low_frequency && mhz <= each->high_frequency) return true;
  }
  return false;
}

static bool shows(const Drawn *burst, double mhz) {
  return power_at(*burst, mhz, peak_time(*burst, mhz)) >= 10 && is_reported(burst, mhz) &&
         dips(burst, mhz, -1) && dips(burst, mhz, 1);
}

static int showing_count(const Drawn *burst) {
  int count = 0;
  for (int channel = 0; channel < CHANNELS; channel++) count += !is_named(channel) && shows(burst, mhz_of(channel));
  return count;
}

static bool all_that_show_are_tracked(void) {
  survey();
  for (const Drawn *each = drawn; each < drawn + drawn_count; each++) {
    if (showing_count(each) >= 24 && !track_of(each, shows, 0.25)) return false;
  }
  return track_count() <= drawn_count;
}

// With nothing else in the sky, that's the strongest reading of the whole area.
static bool has_the_strongest_peak(const burstfinder_Burst *burst) {
  for (int64_t channel = burst->area.first_channel; channel <= burst->area.last_channel; channel++) {
    if (lists(burst, channel)) continue;
    double level = burst->levels.data[channel - burst->area.first_channel];
    for (int64_t row = burst->area.first_row; row <= burst->area.last_row; row++) {
      if (sky[row][channel] - level > burst->peak.value.strength) return false;
    }
  }
  return true;
}

// It's the finder's own tests that judge whether a burst is reported whole.
static bool is_tracked_alone(void) {
  bool is_followed = all_that_show_are_tracked();
  if (reported_count != 1 || showing_count(drawn) < 24) return true;
  return is_followed && reported[0].drift_rate == reported[0].tracks.data[0].rate;
}

static bool is_measured_alone(void) { return is_tracked_alone() && (reported_count != 1 || has_the_strongest_peak(reported)); }

// It takes from `least_widths` to 30 times its width to fall, and at most five minutes.
static Drawn any_straight(uint64_t *seed, double width, double least_widths) {
  Drawn burst = {.start = 70 + 8 * width + random_share(seed), .low = floor(between(seed, 21, 80)), .width = width};
  burst.high = floor(between(seed, burst.low + 50, 220));
  burst.rate = (burst.low - burst.high) / fmin(width * between(seed, least_widths, 30), 300);
  burst.peak = chance(seed, 0.6) ? between(seed, 10, 30) : between(seed, 30, 100000);
  return burst;
}

static int rows_for(Drawn burst) { return (int)((peak_time(burst, burst.low) + 30 * burst.width + 5) / row_seconds); }

static bool straight_burst(uint64_t seed) {
  seed = stirred(seed);
  Drawn burst = any_straight(&seed, between(&seed, 0.15, 15), 3);
  begin_sky(STRAIGHT_BAND, chance(&seed, 0.5), rows_for(burst), &seed);
  draw_burst(burst);
  return is_measured_alone();
}

static bool lopsided_burst(uint64_t seed) {
  seed = stirred(seed);
  Drawn burst = any_straight(&seed, between(&seed, 0.3, 5), 5);
  burst.rise = (Flank)(3 * random_share(&seed)), burst.decay = (Flank)(2 * random_share(&seed));
  begin_sky(STRAIGHT_BAND, chance(&seed, 0.5), rows_for(burst), &seed);
  draw_burst(burst);
  return is_measured_alone();
}

static Drawn any_curved(uint64_t *seed, Band band, double start, double peak) {
  return (Drawn){.is_curved = true, .start = start + random_share(seed), .high = between(seed, 150, band.high), .peak = peak};
}

static bool curved_burst(uint64_t seed) {
  seed = stirred(seed);
  Band band = any_band(&seed);
  begin_sky(band, chance(&seed, 0.5), 700, &seed);
  draw_burst(any_curved(&seed, band, 70, chance(&seed, 0.5) ? between(&seed, 10, 30) : between(&seed, 30, 1e6)));
  return is_measured_alone();
}

static bool clipped_burst(uint64_t seed) {
  seed = stirred(seed);
  double peak = between(&seed, 200, 2000);
  Drawn burst = chance(&seed, 0.5) ? any_curved(&seed, CURVED_BAND, 70, peak) : any_straight(&seed, between(&seed, 0.3, 5), 5);
  burst.peak = peak;
  begin_sky(burst.is_curved ? CURVED_BAND : STRAIGHT_BAND, false, burst.is_curved ? 500 : rows_for(burst), &seed);
  draw_burst(burst);
  clip_at(255);
  return is_measured_alone();
}

static bool straight_group(uint64_t seed) {
  seed = stirred(seed);
  Drawn burst = any_straight(&seed, between(&seed, 0.3, 2), 3);
  double spacing = burst.width * between(&seed, 3.5, 5), least = burst.peak, ratio = between(&seed, 1, 4), highest = burst.high;
  int count = (int)between(&seed, 2, 20);
  begin_sky(STRAIGHT_BAND, chance(&seed, 0.5), rows_for(burst) + (int)(1.2 * count * spacing / row_seconds), &seed);
  for (int i = 0; i < count; i++) {
    Drawn member = burst;
    member.high = floor(highest - 20 * random_share(&seed));
    member.start = peak_time(burst, member.high);
    member.peak = least * between(&seed, 1, ratio);
    draw_burst(member);
    burst.start += spacing * between(&seed, 1, 1.2);
  }
  return all_that_show_are_tracked();
}

static bool curved_group(uint64_t seed) {
  seed = stirred(seed);
  Band band = any_band(&seed);
  double spacing = between(&seed, 3, 9), least = between(&seed, 10, 1000);
  int count = (int)between(&seed, 2, 20);
  begin_sky(band, chance(&seed, 0.5), 600 + (int)(count * spacing / row_seconds), &seed);
  for (int i = 0; i < count; i++) draw_burst(any_curved(&seed, band, 70 + i * spacing, least * between(&seed, 1, 4)));
  return all_that_show_are_tracked();
}

// Returns a faster burst that meets another at some frequency.
static Drawn crossing(uint64_t *seed, Drawn other, double width, double rate) {
  Drawn burst = {.high = 210, .low = 25, .rate = rate, .width = width, .peak = between(seed, 10, 300)};
  double mhz = between(seed, other.low, other.high);
  burst.start = peak_time(other, mhz) - (mhz - burst.high) / rate;
  return burst;
}

static bool two_that_cross(uint64_t seed) {
  seed = stirred(seed);
  Drawn slower = any_straight(&seed, between(&seed, 0.5, 8), 15);
  slower.start += 100, slower.peak = between(&seed, 10, 300);
  Drawn faster = crossing(&seed, slower, slower.width / between(&seed, 1, 2 * slower.width), slower.rate * between(&seed, 3, 30));
  begin_sky(STRAIGHT_BAND, chance(&seed, 0.5), (int)fmax(rows_for(slower), rows_for(faster)), &seed);
  draw_burst(slower);
  if (faster.start - 6 * faster.width > 65) draw_burst(faster);
  return all_that_show_are_tracked();
}

static bool group_across_a_slow_burst(uint64_t seed) {
  seed = stirred(seed);
  begin_sky(STRAIGHT_BAND, chance(&seed, 0.5), 1800, &seed);
  draw_burst((Drawn){false, 130, 160, 60, -0.4, between(&seed, 4, 12), between(&seed, 10, 100), BELL, BELL});
  Drawn burst = crossing(&seed, drawn[0], between(&seed, 0.3, 1), -40);
  double spacing = between(&seed, 4, 20);
  for (int count = (int)between(&seed, 2, 20); count > 0 && burst.start < 420; count--, burst.start += spacing) draw_burst(burst);
  return all_that_show_are_tracked();
}

// The continuum comes on before the burst or during it, or follows in its wake.
static bool burst_on_a_continuum(uint64_t seed) {
  seed = stirred(seed);
  Drawn burst = chance(&seed, 0.3) ? any_curved(&seed, STRAIGHT_BAND, 90, 1) : any_straight(&seed, between(&seed, 0.3, 8), 8);
  burst.start += 20, burst.peak = between(&seed, 10, 300);
  begin_sky(STRAIGHT_BAND, chance(&seed, 0.5), 3000, &seed);
  draw_burst(burst);
  double glow = fmax(burst.peak / between(&seed, 2, 6), 4), onset = between(&seed, 70, peak_time(burst, fmax(burst.low, 21)));
  bool is_wake = chance(&seed, 0.3);
  for (int channel = 0; channel < CHANNELS; channel++) {
    int row = (int)((is_wake ? peak_time(burst, mhz_of(channel)) : onset) / row_seconds);
    if (!is_wake || power_at(burst, mhz_of(channel), row * row_seconds) > 0) draw_block(row, row_count, channel, channel, glow);
  }
  return is_tracked_alone();
}

static bool narrow_group(uint64_t seed) {
  seed = stirred(seed);
  Drawn burst = {.start = 100, .high = 150, .low = 127, .width = between(&seed, 0.3, 2), .peak = between(&seed, 10, 100)};
  burst.rate = -23 / (burst.width * between(&seed, 2, 20));
  begin_sky(STRAIGHT_BAND, false, 900, &seed);
  for (int count = (int)between(&seed, 1, 6); count > 0; count--, burst.start += 4 * burst.width) draw_burst(burst);
  return all_that_show_are_tracked();
}

// There's a spike for each row, and a crackle crosses the burst. A continuum may be under it all.
static bool burst_among_glitches(uint64_t seed) {
  seed = stirred(seed);
  Drawn burst = any_straight(&seed, between(&seed, 0.5, 8), 20);
  burst.peak = between(&seed, 20, 100);
  double glow = chance(&seed, 0.5) ? burst.peak / 3 : 0;
  begin_sky(STRAIGHT_BAND, chance(&seed, 0.5), rows_for(burst) + 800, &seed);
  draw_burst(burst);
  draw_block(260, row_count, 0, CHANNELS - 1, glow);
  int row = (int)(peak_time(burst, between(&seed, burst.low, burst.high)) / row_seconds);
  draw_block(row, row + (int)(2 * random_share(&seed)), 0, CHANNELS - 1, between(&seed, 20, 500));
  for (int i = 0; i < row_count; i++) {
    sky[(int)(row_count * random_share(&seed))][(int)(CHANNELS * random_share(&seed))] += (float)(burst.peak * between(&seed, 1, 10));
  }
  return is_tracked_alone() && strongest() <= burst.peak + glow + 6;
}

static bool no_channel(const Drawn *burst, double mhz) { return (void)burst, (void)mhz, false; }

// It needn't have a track, but it mustn't have two, or one that's far from its peaks.
static bool faint_or_flat_burst(uint64_t seed) {
  seed = stirred(seed);
  bool is_faint = chance(&seed, 0.5);
  Drawn burst = chance(&seed, 0.5) ? any_curved(&seed, CURVED_BAND, 70, 1) : any_straight(&seed, between(&seed, 0.3, 8), 5);
  burst.peak = is_faint ? between(&seed, 5, 10) : between(&seed, 2000, 1e6);
  begin_sky(burst.is_curved ? CURVED_BAND : STRAIGHT_BAND, false, burst.is_curved ? 600 : rows_for(burst), &seed);
  draw_burst(burst);
  clip_at(255);
  survey();
  return reported_count != 1 || track_count() == 0 || is_tracked(no_channel, 0.25);
}

int main(int argc, char **argv) {
  const struct { const char *title; bool (*is_right)(uint64_t seed); int percent_allowed; } trials[] = {
    {"Any straight burst", straight_burst, 2},
    {"Any lopsided burst", lopsided_burst, 5},
    {"Any curved burst", curved_burst, 2},
    {"Any clipped burst", clipped_burst, 2},
    {"Any faint or heavily clipped burst", faint_or_flat_burst, 3},
    {"Any straight group", straight_group, 2},
    {"Any group that's 24 channels wide", narrow_group, 2},
    {"Any curved group", curved_group, 3},
    {"Any two that cross", two_that_cross, 3},
    {"Any group across a slow burst", group_across_a_slow_burst, 2},
    {"Any burst on a continuum", burst_on_a_continuum, 3},
    {"Any burst among glitches", burst_among_glitches, 5},
  };

  int runs = argc > 1 ? atoi(argv[1]) : 100;
  bool ok = true;
  for (size_t i = 0; i < sizeof trials / sizeof *trials; i++) {
    ok &= passes(trials[i].title, trials[i].is_right, runs, runs * trials[i].percent_allowed / 100);
  }
  return !ok;
}
