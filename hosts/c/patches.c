// Draws slow bursts that brighten and fade as they fall, and counts the runs that the finder gets
// wrong. Its argument is the number of runs of each sky.
#include <math.h>
#include <stdio.h>
#include <stdlib.h>

#include "receiver.h"
#include "survey.h"

enum { ROWS = 2400, WAVES = 3 };

// A wave changes the logarithm of a burst's brightness by up to `depth` each way. It goes through a
// cycle in `seconds`, and through `slant` cycles in a MHz.
typedef struct { double depth, seconds, slant, phase; } Wave;

// Its middle is at `high` MHz at `start` seconds, and its frequency falls by a factor of e in `scale`
// seconds. `width` is its deviation in time.
typedef struct { double start, high, low, scale, width, peak; Wave waves[WAVES]; } Patchy;

static double middle_of(Patchy burst, double mhz) { return burst.start + burst.scale * log(burst.high / mhz); }

static bool lights(Patchy burst, int channel) { return mhz_of(channel) <= burst.high && mhz_of(channel) >= burst.low; }

static void draw_patchy(Patchy burst) {
  for (int channel = 0; channel < CHANNELS; channel++) {
    if (!lights(burst, channel)) continue;
    double mhz = mhz_of(channel), middle = middle_of(burst, mhz);
    for (int row = 0; row < row_count; row++) {
      double seconds = row * row_seconds, widths = (seconds - middle) / burst.width, exponent = -widths * widths / 2;
      if (exponent < -20) continue;
      for (const Wave *wave = burst.waves; wave < burst.waves + WAVES; wave++) {
        exponent += wave->depth * sin(2 * M_PI * (seconds / wave->seconds + mhz * wave->slant) + wave->phase);
      }
      sky[row][channel] += (float)(burst.peak * exp(exponent));
    }
  }
}

// It pulses in all of its channels at once, unless it's blotchy.
static Patchy usual_patchy(uint64_t *seed, double peak, double width, bool is_blotchy) {
  Patchy burst = {130, 160, 50, 300, width, peak, {{0.4, 5, 1 / 31.0, 0}, {0.4, 9, -1 / 19.0, 0}, {0.4, 17, 1 / 11.0, 0}}};
  for (Wave *wave = burst.waves; wave < burst.waves + WAVES; wave++) {
    wave->slant *= is_blotchy, wave->phase = 2 * M_PI * random_share(seed);
  }
  return burst;
}

static bool follows(const burstfinder_Burst *owner, const burstfinder_Track *track, Patchy burst) {
  bool has_point[CHANNELS] = {0};
  size_t near = 0;
  for (const burstfinder_Point *point = track->points.data; point < track->points.data + track->points.size; point++) {
    has_point[point->channel] = true;
    near += fabs(point->seconds - middle_of(burst, point->frequency)) <= 1.5 * burst.width;
  }

  double count = 0, covered = 0, mhz = 0, seconds = 0, squares = 0, products = 0;
  for (int channel = 0; channel < CHANNELS; channel++) {
    if (!lights(burst, channel) || is_named(channel) || lists(owner, channel)) continue;
    double frequency = mhz_of(channel), middle = middle_of(burst, frequency);
    count++, covered += has_point[channel];
    mhz += frequency, seconds += middle, squares += frequency * frequency, products += frequency * middle;
  }
  double rate = (count * squares - mhz * mhz) / (count * products - mhz * seconds);
  return covered * 4 >= count * 3 && near * 10 >= track->points.size * 9 && fabs(track->rate / rate - 1) <= 0.15;
}

static bool is_followed(Patchy burst) {
  for (const burstfinder_Burst *each = reported; each < reported + reported_count; each++) {
    for (size_t at = 0; at < each->tracks.size; at++) {
      if (follows(each, &each->tracks.data[at], burst)) return true;
    }
  }
  return false;
}

static bool is_one_lone_burst(Patchy burst) {
  return reported_count == 1 && track_count() == 1 && is_followed(burst) && reported[0].drift_rate == reported[0].tracks.data[0].rate;
}

// A trial's burst is like this.
static struct Given { double peak, width; bool is_blotchy, names_fm_band; } given;

static Patchy begin_given(uint64_t *seed) {
  begin_sky(STRAIGHT_BAND, given.names_fm_band, ROWS, seed);
  return usual_patchy(seed, given.peak, given.width, given.is_blotchy);
}

static bool given_is_one_burst(uint64_t seed) {
  Patchy burst = begin_given(&seed);
  draw_patchy(burst);
  survey();
  return is_one_lone_burst(burst);
}

// The slow burst that some fast ones cross.
static Patchy crossed;

static bool away_from_the_slow_one(const Drawn *burst, double mhz) {
  return mhz > crossed.high || mhz < crossed.low || fabs(middle_of(crossed, mhz) - burst->start) > 4 * crossed.width;
}

// Says whether each drawn burst has its own track, and the slow one has the only other.
static bool crossing_is_tracked(void) {
  for (const Drawn *each = drawn; each < drawn + drawn_count; each++) {
    if (!track_of(each, away_from_the_slow_one, 0.15)) return false;
  }
  return track_count() == drawn_count + 1 && is_followed(crossed);
}

static bool fast_ones_cross_the_given(uint64_t seed) {
  draw_patchy(crossed = begin_given(&seed));
  for (int start = 180; start <= 320; start += 70) draw_burst((Drawn){false, start, 200, 40, -40, 0.5, 30, BELL, BELL});
  survey();
  return crossing_is_tracked();
}

static bool two_run_side_by_side(uint64_t seed) {
  Patchy first = begin_given(&seed), second = usual_patchy(&seed, given.peak, given.width, given.is_blotchy);
  first.high = 150, second.high = 171, second.low = 57;
  draw_patchy(first), draw_patchy(second);
  survey();
  return track_count() == 2 && is_followed(first) && is_followed(second);
}

int main(int argc, char **argv) {
  const struct { const char *title; bool (*is_right)(uint64_t seed); struct Given given; } trials[] = {
    {"A burst that pulses, at 40", given_is_one_burst, {40, 7.5, false, false}},
    {"A burst that pulses, at 300", given_is_one_burst, {300, 15, false, false}},
    {"A blotchy burst at 40", given_is_one_burst, {40, 7.5, true, false}},
    {"A blotchy burst at 300", given_is_one_burst, {300, 15, true, false}},
    {"A burst that pulses across the FM band", given_is_one_burst, {300, 15, false, true}},
    {"A burst that pulses, and three fast ones", fast_ones_cross_the_given, {40, 7.5, false, false}},
    {"Two that pulse side by side", two_run_side_by_side, {40, 7.5, false, false}},
  };

  int runs = argc > 1 ? atoi(argv[1]) : 100;
  bool ok = true;
  for (size_t i = 0; i < sizeof trials / sizeof *trials; i++) {
    given = trials[i].given;
    ok &= passes(trials[i].title, trials[i].is_right, runs, runs * 5 / 100);
  }
  return !ok;
}
