#include "survey.h"

#include <math.h>
#include <stdio.h>
#include <stdlib.h>
#include <string.h>

#include "receiver.h"

#define EXPECT(condition) \
  ((condition) ? (void)0 : (printf("FAILED at line %d: %s\n", __LINE__, #condition), exit(1)))

Drawn drawn[MAX_BURSTS];
burstfinder_Burst reported[MAX_BURSTS];
size_t drawn_count, reported_count;

static Band band;
static bool has_fm_band;

double between(uint64_t *seed, double low, double high) { return low * pow(high / low, random_share(seed)); }

bool chance(uint64_t *seed, double share) { return random_share(seed) < share; }

uint64_t stirred(uint64_t seed) { return random_share(&seed), random_share(&seed), seed; }

Band any_band(uint64_t *seed) { return (Band[]){STRAIGHT_BAND, CURVED_BAND, {870, 45}}[(int)(3 * random_share(seed))]; }

double mhz_of(int channel) { return frequency_in(band, channel); }

bool is_named(int channel) { return has_fm_band && mhz_of(channel) >= 88 && mhz_of(channel) <= 108; }

void begin_sky(Band new_band, bool names_fm_band, int rows, uint64_t *seed) {
  band = new_band, has_fm_band = names_fm_band, drawn_count = 0;
  draw_noise(rows, seed);
  for (int channel = 0; channel < CHANNELS; channel++) {
    if (is_named(channel)) draw_block(0, rows - 1, channel, channel, 300);
  }
}

double peak_time(Drawn burst, double mhz) {
  if (!burst.is_curved) return burst.start + (mhz - burst.high) / burst.rate;
  return burst.start + (pow(mhz, -0.84) - pow(burst.high, -0.84)) / 0.0084;
}

// A curved burst is a straight one of this width and shape, in any one channel.
static Drawn shape_at(Drawn burst, double mhz) {
  if (burst.is_curved) burst.width = 102.3 / pow(mhz, 0.95) / 2, burst.decay = EXPONENTIAL;
  return burst;
}

double half_height_width(Drawn burst, double mhz) {
  static const double widths[] = {[BELL] = 1.175, [EXPONENTIAL] = 1.385, [SHEER] = 0};
  Drawn shape = shape_at(burst, mhz);
  return shape.width * (widths[shape.rise] + widths[shape.decay]);
}

static double power_since(Drawn shape, double seconds) {
  double widths = fabs(seconds) / shape.width;
  Flank flank = seconds < 0 ? shape.rise : shape.decay;
  return flank == SHEER ? 0 : shape.peak * exp(flank == BELL ? -widths * widths / 2 : -widths / 2);
}

static bool lights(Drawn burst, double mhz) { return mhz <= burst.high && mhz >= burst.low; }

double power_at(Drawn burst, double mhz, double seconds) {
  return lights(burst, mhz) ? power_since(shape_at(burst, mhz), seconds - peak_time(burst, mhz)) : 0;
}

void draw_burst(Drawn burst) {
  drawn[drawn_count++] = burst;
  for (int channel = 0; channel < CHANNELS; channel++) {
    if (!lights(burst, mhz_of(channel))) continue;
    Drawn shape = shape_at(burst, mhz_of(channel));
    double middle = peak_time(burst, mhz_of(channel)), reach = 40 * shape.width;
    int end = (int)fmin((middle + reach) / row_seconds, row_count);
    for (int row = (int)fmax((middle - reach) / row_seconds, 0); row < end; row++) {
      sky[row][channel] += (float)power_since(shape, row * row_seconds - middle);
    }
  }
}

void draw_block(int first_row, int last_row, int first_channel, int last_channel, double power) {
  for (int row = first_row; row <= last_row && row < row_count; row++) {
    for (int channel = first_channel; channel <= last_channel; channel++) sky[row][channel] += (float)power;
  }
}

void clip_at(double ceiling) {
  for (int channel = 0; channel < CHANNELS; channel++) {
    if (is_named(channel)) continue;
    for (int row = 0; row < row_count; row++) sky[row][channel] = (float)fmin(sky[row][channel], ceiling);
  }
}

bool lists(const burstfinder_Burst *burst, int64_t channel) {
  for (size_t at = 0; at < burst->masked_channels.size; at++) {
    if (burst->masked_channels.data[at] == channel) return true;
  }
  return false;
}

static void check_reading(const burstfinder_Burst *burst, burstfinder_Peak reading) {
  burstfinder_Area area = burst->area;
  EXPECT(reading.row >= area.first_row && reading.row <= area.last_row);
  EXPECT(reading.channel >= area.first_channel && reading.channel <= area.last_channel);
  EXPECT(!lists(burst, reading.channel) && reading.frequency == mhz_of((int)reading.channel));
  int64_t across = reading.channel - area.first_channel, width = area.last_channel - area.first_channel + 1;
  float pushed = burst->cutout.readings.data[(reading.row - burst->cutout.area.first_row) * width + across];
  EXPECT(reading.strength == pushed - burst->levels.data[across]);
}

// Returns the least-squares rate of a track's own times, or of a drawn burst's in the same channels.
static double rate_of(const burstfinder_Track *track, const Drawn *burst) {
  double count = (double)track->points.size, mhz = 0, seconds = 0, squares = 0, products = 0;
  for (size_t at = 0; at < track->points.size; at++) {
    burstfinder_Point point = track->points.data[at];
    double time = burst ? peak_time(*burst, point.frequency) : point.seconds;
    mhz += point.frequency, seconds += time;
    squares += point.frequency * point.frequency, products += point.frequency * time;
  }
  return (count * squares - mhz * mhz) / (count * products - mhz * seconds);
}

static bool is_a_point[MAX_ROWS][CHANNELS];

static void check_track(const burstfinder_Burst *burst, const burstfinder_Track *track) {
  EXPECT(track->points.size >= 6 && track->rate < 0 && fabs(track->rate / rate_of(track, NULL) - 1) < 1e-6);
  for (size_t at = 0; at < track->points.size; at++) {
    burstfinder_Point point = track->points.data[at];
    check_reading(burst, (burstfinder_Peak){point.row, point.channel, point.frequency, point.strength});
    EXPECT(fabs(point.seconds / row_seconds - (double)point.row) <= 0.5);
    EXPECT(at == 0 || point.frequency < track->points.data[at - 1].frequency);
    EXPECT(burst->peak.is_some && point.strength <= burst->peak.value.strength);
    EXPECT(!is_a_point[point.row][point.channel]);
    is_a_point[point.row][point.channel] = true;
  }
}

static void check_burst(const burstfinder_Burst *burst) {
  size_t width = (size_t)(burst->area.last_channel - burst->area.first_channel + 1);
  EXPECT(burst->levels.size == width && burst->noises.size == width);
  if (burst->peak.is_some) check_reading(burst, burst->peak.value);
  for (size_t at = 0; at < burst->tracks.size; at++) {
    const burstfinder_Track *track = &burst->tracks.data[at];
    check_track(burst, track);
    EXPECT(at == 0 || track[-1].points.data[0].seconds <= track->points.data[0].seconds);
  }
}

// The bursts are moved out of the list, which is then dropped empty.
static void keep(void *owner, burstfinder_BurstList bursts) {
  (void)owner;
  for (size_t at = 0; at < bursts.size; at++) {
    check_burst(&bursts.data[at]);
    EXPECT(reported_count < MAX_BURSTS);
    reported[reported_count++] = bursts.data[at];
  }
  bursts.size = 0;
  burstfinder_drop_BurstList(&bursts);
}

void survey(void) {
  while (reported_count > 0) burstfinder_drop_Burst(&reported[--reported_count]);
  memset(is_a_point, 0, sizeof is_a_point);
  watch_each(band, has_fm_band, keep, NULL);
}

bool every_channel(const Drawn *burst, double mhz) { return (void)burst, (void)mhz, true; }

static bool follows(const burstfinder_Burst *owner, const burstfinder_Track *track, const Drawn *burst, Judge is_judged) {
  bool has_point[CHANNELS] = {0};
  size_t near = 0, judged = 0, covered = 0;
  for (size_t at = 0; at < track->points.size; at++) {
    burstfinder_Point point = track->points.data[at];
    has_point[point.channel] = true;
    near += fabs(point.seconds - peak_time(*burst, point.frequency)) <=
            fmax(half_height_width(*burst, point.frequency) / 4, row_seconds);
  }
  if (near * 10 < track->points.size * 9) return false;

  for (int channel = 0; channel < CHANNELS; channel++) {
    if (!lights(*burst, mhz_of(channel)) || is_named(channel) || lists(owner, channel)) continue;
    if (is_judged(burst, mhz_of(channel))) judged++, covered += has_point[channel];
  }
  return covered * 10 >= judged * 9;
}

const burstfinder_Track *track_of(const Drawn *burst, Judge is_judged, double rate_share) {
  for (size_t i = 0; i < reported_count; i++) {
    for (size_t at = 0; at < reported[i].tracks.size; at++) {
      const burstfinder_Track *track = &reported[i].tracks.data[at];
      if (follows(&reported[i], track, burst, is_judged) && fabs(track->rate / rate_of(track, burst) - 1) <= rate_share) return track;
    }
  }
  return NULL;
}

size_t track_count(void) {
  size_t count = 0;
  for (size_t i = 0; i < reported_count; i++) count += reported[i].tracks.size;
  return count;
}

bool is_tracked(Judge is_judged, double rate_share) {
  if (track_count() != drawn_count) return false;
  for (size_t i = 0; i < drawn_count; i++) {
    if (!track_of(&drawn[i], is_judged, rate_share)) return false;
  }
  return drawn_count != 1 || (reported_count == 1 && reported[0].drift_rate == reported[0].tracks.data[0].rate);
}

double strongest(void) {
  double most = -INFINITY;
  for (size_t i = 0; i < reported_count; i++) {
    if (reported[i].peak.is_some) most = fmax(most, reported[i].peak.value.strength);
  }
  return most;
}
