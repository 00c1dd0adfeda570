// Draws slow bursts that brighten and fade as they fall, and counts the runs that the finder gets
// wrong. Its argument is the number of runs of each given sky. Each drawn kind gets three times as
// many.
#include <math.h>
#include <stdio.h>
#include <stdlib.h>

#include "receiver.h"
#include "survey.h"

enum { ROWS = 2400, WAVES = 3 };

// A wave changes the logarithm of a burst's brightness by up to `depth` each way. It goes through a
// cycle in `seconds`, and through `slant` cycles in a MHz.
typedef struct { double depth, seconds, slant, phase; } Wave;

// Its middle is at `high` MHz at `start` seconds, and its frequency falls by a factor of e in `scale`
// seconds. `width` is its deviation in time.
typedef struct { double start, high, low, scale, width, peak; Wave waves[WAVES]; } Patchy;

static double middle_of(Patchy burst, double mhz) { return burst.start + burst.scale * log(burst.high / mhz); }

static bool lights(Patchy burst, int channel) { return mhz_of(channel) <= burst.high && mhz_of(channel) >= burst.low; }

static void draw_patchy(Patchy burst) {
  for (int channel = 0; channel < CHANNELS; channel++) {
    if (!lights(burst, channel)) continue;
    double mhz = mhz_of(channel), middle = middle_of(burst, mhz);
    for (int row = 0; row < row_count; row++) {
      double seconds = row * row_seconds, widths = (seconds - middle) / burst.width, exponent = -widths * widths / 2;
      if (exponent < -20) continue;
      for (const Wave *wave = burst.waves; wave < burst.waves + WAVES; wave++) {
        exponent += wave->depth * sin(2 * M_PI * (seconds / wave->seconds + mhz * wave->slant) + wave->phase);
      }
      sky[row][channel] += (float)(burst.peak * exp(exponent));
    }
  }
}

// It pulses in all of its channels at once, unless it's blotchy.
static Patchy usual_patchy(uint64_t *seed, double peak, double width, bool is_blotchy) {
  Patchy burst = {130, 160, 50, 300, width, peak, {{0.4, 5, 1 / 31.0, 0}, {0.4, 9, -1 / 19.0, 0}, {0.4, 17, 1 / 11.0, 0}}};
  for (Wave *wave = burst.waves; wave < burst.waves + WAVES; wave++) {
    wave->slant *= is_blotchy, wave->phase = 2 * M_PI * random_share(seed);
  }
  return burst;
}

static bool follows(const burstfinder_Burst *owner, const burstfinder_Track *track, Patchy burst) {
  bool has_point[CHANNELS] = {0};
  size_t near = 0;
  for (const burstfinder_Point *point = track->points.data; point < track->points.data + track->points.size; point++) {
    has_point[point->channel] = true;
    near += fabs(point->seconds - middle_of(burst, point->frequency)) <= 1.5 * burst.width;
  }

  double count = 0, covered = 0, mhz = 0, seconds = 0, squares = 0, products = 0;
  for (int channel = 0; channel < CHANNELS; channel++) {
    if (!lights(burst, channel) || is_named(channel) || lists(owner, channel)) continue;
    double frequency = mhz_of(channel), middle = middle_of(burst, frequency);
    count++, covered += has_point[channel];
    mhz += frequency, seconds += middle, squares += frequency * frequency, products += frequency * middle;
  }
  double rate = (count * squares - mhz * mhz) / (count * products - mhz * seconds);
  return covered * 4 >= count * 3 && near * 10 >= track->points.size * 9 && fabs(track->rate / rate - 1) <= 0.15;
}

static bool is_followed(Patchy burst) {
  for (const burstfinder_Burst *each = reported; each < reported + reported_count; each++) {
    for (size_t at = 0; at < each->tracks.size; at++) {
      if (follows(each, &each->tracks.data[at], burst)) return true;
    }
  }
  return false;
}

static bool is_one_lone_burst(Patchy burst) {
  return reported_count == 1 && track_count() == 1 && is_followed(burst) && reported[0].drift_rate == reported[0].tracks.data[0].rate;
}

// A trial's burst is like this.
static struct Given { double peak, width; bool is_blotchy, names_fm_band; } given;

static Patchy begin_given(uint64_t *seed) {
  begin_sky(STRAIGHT_BAND, given.names_fm_band, ROWS, seed);
  return usual_patchy(seed, given.peak, given.width, given.is_blotchy);
}

static bool given_is_one_burst(uint64_t seed) {
  Patchy burst = begin_given(&seed);
  draw_patchy(burst);
  survey();
  return is_one_lone_burst(burst);
}

// The slow burst that some fast ones cross.
static Patchy crossed;

static bool away_from_the_slow_one(const Drawn *burst, double mhz) {
  return mhz > crossed.high || mhz < crossed.low || fabs(middle_of(crossed, mhz) - burst->start) > 4 * crossed.width;
}

// Says whether each drawn burst has its own track, and the slow one has the only other.
static bool crossing_is_tracked(void) {
  for (const Drawn *each = drawn; each < drawn + drawn_count; each++) {
    if (!track_of(each, away_from_the_slow_one, 0.15)) return false;
  }
  return track_count() == drawn_count + 1 && is_followed(crossed);
}

static bool fast_ones_cross_the_given(uint64_t seed) {
  draw_patchy(crossed = begin_given(&seed));
  for (int start = 180; start <= 320; start += 70) draw_burst((Drawn){false, start, 200, 40, -40, 0.5, 30, BELL, BELL});
  survey();
  return crossing_is_tracked();
}

static bool two_run_side_by_side(uint64_t seed) {
  Patchy first = begin_given(&seed), second = usual_patchy(&seed, given.peak, given.width, given.is_blotchy);
  first.high = 150, second.high = 171, second.low = 57;
  draw_patchy(first), draw_patchy(second);
  survey();
  return track_count() == 2 && is_followed(first) && is_followed(second);
}

// Begins a sky, and returns a burst for it. Its patches are up to a dozen times as bright as the
// faint parts between them, from one wave or from three.
static Patchy begin_any(uint64_t *seed, double least_width, double most_width) {
  *seed = stirred(*seed);
  Patchy burst = usual_patchy(seed, between(seed, 20, 2000), between(seed, least_width, most_width), chance(seed, 0.5));
  burst.start = 80 + 4 * burst.width, burst.scale = between(seed, 100, 400);
  burst.high = floor(between(seed, 120, 190)), burst.low = floor(burst.high / between(seed, 1.8, 3.2));
  double depth = log(between(seed, 1.1, 12)) / 2, slant = between(seed, 0.5, 2) * (chance(seed, 0.5) ? 1 : -1);
  int waves = chance(seed, 0.3) ? 1 : WAVES;
  for (int at = 0; at < WAVES; at++) {
    Wave *wave = &burst.waves[at];
    wave->depth = at < waves ? depth / waves : 0, wave->seconds *= between(seed, 0.6, 1.4), wave->slant *= slant;
  }
  begin_sky(STRAIGHT_BAND, chance(seed, 0.4), (int)((middle_of(burst, burst.low) + 15 * burst.width) / row_seconds), seed);
  return burst;
}

// One that goes dark between patches may come back in pieces.
static bool is_one_burst_if_whole(Patchy burst) {
  survey();
  return reported_count > 1 || is_one_lone_burst(burst);
}

static bool any_is_one_burst(uint64_t seed) {
  Patchy burst = begin_any(&seed, 2, 15);
  draw_patchy(burst);
  return is_one_burst_if_whole(burst);
}

static bool any_is_one_burst_at_other_rates_of_rows(uint64_t seed) {
  row_seconds = (double[]){0.125, 0.5, 1}[seed % 3];
  bool is_right = any_is_one_burst(seed);
  row_seconds = 0.25;
  return is_right;
}

static bool short_fast_burst_is_a_patch(uint64_t seed) {
  Patchy burst = begin_any(&seed, 8, 15);
  draw_patchy(burst);
  double mhz = burst.high / 1.2, reach = 0.8 * mhz * burst.width * sqrt(2 * log(burst.peak / 6)) / burst.scale;
  draw_burst((Drawn){false, middle_of(burst, mhz), fmin(mhz + reach, burst.high), fmax(mhz - reach, mhz / 1.2), -40, 0.5, burst.peak, BELL, BELL});
  return is_one_burst_if_whole(burst);
}

static bool fast_ones_cross_any(uint64_t seed) {
  draw_patchy(crossed = begin_any(&seed, 4, 15));
  double start = middle_of(crossed, between(&seed, crossed.low * 1.5, crossed.high));
  for (int count = (int)between(&seed, 1, 4); count > 0 && start < middle_of(crossed, crossed.low); count--) {
    draw_burst((Drawn){false, start, 215, 25, -40, between(&seed, 0.3, 1), between(&seed, 15, 300), BELL, BELL});
    start += between(&seed, 20, 70);
  }
  survey();
  return crossing_is_tracked();
}

static bool any_two_run_side_by_side(uint64_t seed) {
  Patchy first = begin_any(&seed, 4, 12), second = first;
  second.start += first.width * between(&seed, 4.5, 7), second.peak *= between(&seed, 0.5, 2);
  for (Wave *wave = second.waves; wave < second.waves + WAVES; wave++) wave->phase = 2 * M_PI * random_share(&seed);
  draw_patchy(first), draw_patchy(second);
  survey();
  return track_count() == 2 && is_followed(first) && is_followed(second);
}

// Their heap falls as slowly as a patchy burst does.
static bool group_that_steps_down_keeps_its_tracks(uint64_t seed) {
  seed = stirred(seed);
  begin_sky(STRAIGHT_BAND, false, ROWS, &seed);
  int count = (int)between(&seed, 10, 50);
  double band = between(&seed, 30, 60), width = between(&seed, 0.5, 1), spacing = width * between(&seed, 4, 9);
  double step = between(&seed, 1, 120.0 / count), least = between(&seed, 15, 300);
  for (int at = 0; at < count; at++) {
    double high = floor(215 - at * step), peak = least * between(&seed, 1, 1.5);
    draw_burst((Drawn){false, 100 + at * spacing, high, high - band, -band / (3 * width), width, peak, BELL, BELL});
  }
  survey();
  for (const Drawn *each = drawn; each < drawn + drawn_count; each++) {
    if (!track_of(each, every_channel, 0.25)) return false;
  }
  return true;
}

int main(int argc, char **argv) {
  const struct { const char *title; bool (*is_right)(uint64_t seed); struct Given given; } trials[] = {
    {"A burst that pulses, at 40", given_is_one_burst, {40, 7.5, false, false}},
    {"A burst that pulses, at 300", given_is_one_burst, {300, 15, false, false}},
    {"A blotchy burst at 40", given_is_one_burst, {40, 7.5, true, false}},
    {"A blotchy burst at 300", given_is_one_burst, {300, 15, true, false}},
    {"A burst that pulses across the FM band", given_is_one_burst, {300, 15, false, true}},
    {"A burst that pulses, and three fast ones", fast_ones_cross_the_given, {40, 7.5, false, false}},
    {"Two that pulse side by side", two_run_side_by_side, {40, 7.5, false, false}},
  };

  int runs = argc > 1 ? atoi(argv[1]) : 100;
  bool ok = true;
  for (size_t i = 0; i < sizeof trials / sizeof *trials; i++) {
    given = trials[i].given;
    ok &= passes(trials[i].title, trials[i].is_right, runs, 0);
  }

  runs *= 3;
  ok &= passes("Any patchy burst", any_is_one_burst, runs, runs / 50);
  ok &= passes("Any patchy burst, at other rates of rows", any_is_one_burst_at_other_rates_of_rows, runs, runs / 50);
  ok &= passes("Any patchy burst, and a short fast one within it", short_fast_burst_is_a_patch, runs, runs / 50);
  ok &= passes("Any patchy burst that fast ones cross", fast_ones_cross_any, runs, runs / 50);
  ok &= passes("Any two side by side", any_two_run_side_by_side, runs, runs / 50);
  ok &= passes("Any group that steps down the band", group_that_steps_down_keeps_its_tracks, runs, runs / 50);
  return !ok;
}
