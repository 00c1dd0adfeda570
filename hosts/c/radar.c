// Changes the named channels while the finder watches a noisy sky, and counts the runs that it gets
// wrong. Its argument is the number of runs of each sky.
#include <math.h>
#include <stdio.h>
#include <stdlib.h>

#include "receiver.h"
#include "sky.h"

// The channels from `first` to `last` are named just before a row. There are none if `last` is less.
typedef struct { int row, first, last; } Change;

static int between(uint64_t *seed, int low, int high) { return low + (int)(random_share(seed) * (high - low + 1)); }

static Found watch_with(const Change *changes, size_t count) {
  Found found = {0};
  burstfinder_Finder finder = finder_on((Band){220, 21}, false);
  for (int row = 0; row < row_count; row++) {
    for (size_t at = 0; at < count; at++) {
      if (changes[at].row != row) continue;
      int64_t named[CHANNELS];
      size_t size = 0;
      for (int channel = changes[at].first; channel <= changes[at].last; channel++) named[size++] = channel;
      burstfinder_NothingOrBadSetup given = burstfinder_Finder_name_channels(&finder, (burstfinder_IntSlice){named, size});
      if (given.kind != burstfinder_NothingOrBadSetup_ok) abort();
    }
    add_found(&found, burstfinder_Finder_push(&finder, (burstfinder_F32Slice){sky[row], CHANNELS}).ok);
  }
  add_found(&found, burstfinder_Finder_flush(&finder));
  burstfinder_drop_Finder(&finder);
  return found;
}

static void draw_triangles(int first_row) {
  for (int channel = 20; channel <= 179; channel++) {
    for (int at = 0; at < 5; at++) sky[first_row + channel - 20 + at][channel] += (float)(30 - 10 * abs(at - 2));
  }
}

static bool radar_is_masked_while_it_is_on(uint64_t seed) {
  draw_noise(6400, &seed);
  for (int block = 800; block < 5600; block += 8) {
    for (int channel = 100; channel <= 119; channel++) {
      if (random_share(&seed) >= 0.2) continue;
      for (int row = block; row < block + 8; row++) sky[row][channel] += 30;
    }
  }
  draw_triangles(3000);
  draw_triangles(6000);

  Found found = watch_with((Change[]){{800, 100, 119}, {5600, 0, -1}}, 2);
  return found.count == 2 && fabs(found.bursts[0].drift_rate / -4 - 1) <= 0.15 &&
         fabs(found.bursts[1].drift_rate / -4 - 1) <= 0.15 && found.bursts[0].masked_count == 20 &&
         found.bursts[0].first_masked == 100 && found.bursts[0].last_masked == 119 && found.bursts[1].masked_count == 0;
}

// It falls through channels 20 to 179 at 0.4 to 40 MHz/s, and each band leaves ten at both ends.
static bool burst_is_whole_among_changes(uint64_t seed) {
  double rate = 0.4 * pow(100, random_share(&seed));
  double deviation = fmax(0.4, (1 + 2 * random_share(&seed)) / rate), peak = 12 * pow(30, random_share(&seed));
  int fall_rows = (int)(159 / rate / row_seconds);
  draw_noise(fall_rows + 1600, &seed);
  draw_sweep(150, 200, 41, -rate, deviation, peak);

  Change changes[6];
  size_t count = (size_t)between(&seed, 2, 6);
  for (size_t at = 0; at < count; at++) {
    int row = at == 0 ? 0 : between(&seed, 590, 610 + fall_rows), first = between(&seed, 30, 169);
    changes[at] = (Change){row, first, (int)fmin(first + between(&seed, -20, 40), 169)};
  }

  Found found = watch_with(changes, count);
  return found.count == 1 && found.bursts[0].first_channel <= 21 && found.bursts[0].last_channel >= 178 &&
         fabs(found.bursts[0].drift_rate / -rate - 1) <= 0.15;
}

int main(int argc, char **argv) {
  int runs = argc > 1 ? atoi(argv[1]) : 100;
  bool ok = passes("A radar that's named while it's on", radar_is_masked_while_it_is_on, runs, runs * 5 / 100);
  ok &= passes("A burst during which the list changes", burst_is_whole_among_changes, 2 * runs, runs / 200);
  return !ok;
}
