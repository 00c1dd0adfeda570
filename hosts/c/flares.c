// Runs the finder over long groups of fast bursts, and counts the runs that it gets wrong. Its
// argument is the number of runs of each sky.
#include <math.h>
#include <stdio.h>
#include <stdlib.h>

#include "receiver.h"
#include "sky.h"

// The finder cuts a burst short after this many seconds.
static const double LONGEST_SECONDS = 1200;

// A curved burst slows down and lingers as it falls, and has no width or pace of its own. The pace
// is in seconds a MHz, so it's 0 for a pulse, and negative for one that rises.
typedef struct { bool is_curved; double start, high, low, peak, width, pace; } Burst;

// Steady light on some channels. Both ends are included.
typedef struct { int first_channel, last_channel; double power, start, seconds; } Block;

typedef struct {
  const char *title;
  // The group's first burst. If it has no `high` or `peak`, each burst draws its own.
  Burst first;
  int count;
  // Each burst begins `spacing` seconds after the one before, and then up to `jitter` later.
  double spacing, jitter;
  Block glow, transmitter;
  Burst lone;
  int rows;
} Scene;

static Scene given;
static Burst group[MAX_BURSTS];

static Band band(void) { return given.first.is_curved ? (Band){400, 45} : (Band){220, 21}; }

static bool is_named(int channel) { return given.first.is_curved && channel >= 164 && channel <= 174; }

static bool is_transmitting(int channel) {
  Block block = given.transmitter;
  return block.power > 0 && channel >= block.first_channel && channel <= block.last_channel;
}

static bool lights(Burst burst, int channel) {
  double mhz = frequency_in(band(), channel);
  return channel >= 0 && channel < CHANNELS && mhz <= burst.high && mhz >= burst.low;
}

static double peak_time(Burst burst, int channel) {
  double mhz = frequency_in(band(), channel);
  if (!burst.is_curved) return burst.start + (burst.high - mhz) * burst.pace;
  return burst.start + (pow(mhz, -0.84) - pow(burst.high, -0.84)) / 0.0084;
}

static void draw_burst(Burst burst) {
  for (int channel = 0; channel < CHANNELS; channel++) {
    if (!lights(burst, channel)) continue;
    double middle = peak_time(burst, channel);
    double width = burst.is_curved ? 102.3 / pow(frequency_in(band(), channel), 0.95) : burst.width;
    int end = (int)fmin((middle + 15 * width) / row_seconds, row_count);
    for (int row = (int)fmax((middle - 6 * width) / row_seconds, 0); row < end; row++) {
      double widths = (row * row_seconds - middle) / width;
      double exponent = !burst.is_curved ? widths * widths / 2 : widths < 0 ? 2 * widths * widths : widths;
      sky[row][channel] += (float)(burst.peak * exp(-exponent));
    }
  }
}

static void draw_block(Block block) {
  for (int row = 0; row < row_count; row++) {
    double since = row * row_seconds - block.start;
    if (since < 0 || since >= block.seconds) continue;
    for (int channel = block.first_channel; channel <= block.last_channel; channel++) sky[row][channel] += (float)block.power;
  }
}

static void draw_given(uint64_t seed) {
  draw_noise(given.rows ? given.rows : 2400, &seed);
  for (int i = 0; i < given.count; i++) {
    group[i] = given.first;
    group[i].start += i * given.spacing + given.jitter * random_share(&seed);
    if (!given.first.high) group[i].high = 150 + 250 * random_share(&seed);
    if (!given.first.peak) group[i].peak = 15 + 45 * random_share(&seed);
    draw_burst(group[i]);
  }

  draw_burst(given.lone);
  draw_block(given.glow);
  draw_block(given.transmitter);
  if (given.first.is_curved) draw_block((Block){164, 174, 300, 0, INFINITY});
}

static bool is_inside(const Found *found, int row, int channel) {
  for (size_t at = 0; at < found->count; at++) {
    if (row >= found->bursts[at].first_row && row <= found->bursts[at].last_row &&
        channel >= found->bursts[at].first_channel && channel <= found->bursts[at].last_channel) return true;
  }
  return false;
}

// A burst's first and last four channels aren't judged, nor is a peak that's near the cut.
static bool holds_every_peak(const Found *found) {
  double cut = found->bursts[0].first_row * row_seconds + LONGEST_SECONDS;
  for (int i = 0; i < given.count; i++) {
    for (int channel = 0; channel < CHANNELS; channel++) {
      if (!lights(group[i], channel - 4) || !lights(group[i], channel + 4)) continue;
      double seconds = peak_time(group[i], channel);
      if (is_named(channel) || is_transmitting(channel) || fabs(seconds - cut) <= 10) continue;
      if (!is_inside(found, (int)lround(seconds / row_seconds), channel)) return false;
    }
  }
  return true;
}

static bool is_the_lone_burst(const Found *found, size_t at) {
  Burst lone = given.lone;
  return lone.peak > 0 && fabs(found->bursts[at].first_row * row_seconds - lone.start) < 5 &&
         found->bursts[at].seconds < 30 && fabs(found->bursts[at].high - lone.high) <= 4 &&
         fabs(found->bursts[at].low - lone.low) <= 4 && fabs(found->bursts[at].drift_rate * lone.pace + 1) <= 0.15;
}

// Every area is within 30 s of the group's peaks, apart from the lone burst's.
static bool holds_nothing_else(const Found *found) {
  double earliest = INFINITY, latest = 0;
  for (int i = 0; i < given.count; i++) {
    for (int channel = 0; channel < CHANNELS; channel++) {
      if (!lights(group[i], channel)) continue;
      earliest = fmin(earliest, peak_time(group[i], channel));
      latest = fmax(latest, peak_time(group[i], channel));
    }
  }

  int lone_count = 0;
  for (size_t at = 0; at < found->count; at++) {
    if (is_the_lone_burst(found, at)) lone_count++;
    else if (found->bursts[at].first_row * row_seconds < earliest - 30) return false;
    else if (found->bursts[at].last_row * row_seconds > latest + 30) return false;
  }
  return lone_count == (given.lone.peak > 0);
}

static bool lists_just_the_interference(const Found *found) {
  for (int channel = 0; channel < CHANNELS; channel++) {
    if (found->is_listed[channel] != (is_named(channel) || is_transmitting(channel))) return false;
  }
  return true;
}

static bool falls(Burst burst) { return burst.is_curved || burst.pace > 0; }

static bool given_comes_back_right(uint64_t seed) {
  draw_given(seed);
  Found found = watch_band(band(), given.first.is_curved);
  if (!falls(given.first)) return found.count == 0;
  return found.count <= MAX_BURSTS && holds_every_peak(&found) && holds_nothing_else(&found) &&
         lists_just_the_interference(&found);
}

static Burst straight(double start, double peak, double width, double pace) {
  return (Burst){false, start, 200, 40, peak, width, pace};
}

int main(int argc, char **argv) {
  const double pace = 1 / 40.0;
  const Burst curved = {.is_curved = true, .start = 100};
  const Burst broad = straight(130, 30, 1, pace), thin = straight(130, 30, 0.5, pace);
  const Block glow = {20, 180, 10, 120, 400};
  const Scene scenes[] = {
    {"100 curved bursts, 3 s apart", curved, 100, .spacing = 3, .jitter = 1},
    {"40 curved bursts, 3 s apart", curved, 40, .spacing = 3, .jitter = 1},
    {"100 curved bursts, 2 s apart", curved, 100, .spacing = 2, .jitter = 1},
    {"60 curved bursts in two minutes", curved, 60, .jitter = 120},
    {"50 straight bursts, 4 s apart", broad, 50, .spacing = 4},
    {"100 thin bursts, 2 s apart", thin, 100, .spacing = 2},
    {"400 straight bursts, 4 s apart", broad, 400, .spacing = 4, .rows = 8000},
    {"60 thin bursts, 3 s apart", thin, 60, .spacing = 3},
    {"10 bursts and a lone one in a glow", broad, 10, 4, .glow = glow, .lone = straight(390, 30, 0.5, pace)},
    {"50 bursts and a lone one in a glow", broad, 50, 4, .glow = glow, .lone = straight(390, 30, 0.5, pace)},
    {"50 bursts, and then a faint one", broad, 50, 4, .lone = straight(370, 10, 0.5, pace)},
    {"50 bursts and a transmitter", broad, 50, 4, .transmitter = {80, 84, 50, 120, INFINITY}},
    {"50 pulses", straight(130, 30, 1, 0), 50, .spacing = 4},
    {"50 pulses that rise", straight(130, 30, 1, -pace), 50, .spacing = 4},
  };

  int runs = argc > 1 ? atoi(argv[1]) : 100;
  bool ok = true;
  for (size_t i = 0; i < sizeof scenes / sizeof *scenes; i++) {
    given = scenes[i];
    ok &= passes(given.title, given_comes_back_right, runs, runs * (falls(given.first) ? 5 : 1) / 100);
  }
  return !ok;
}
