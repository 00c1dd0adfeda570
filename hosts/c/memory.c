// Shows the finder the same busy sky over and over, and checks that the heap doesn't grow. That
// covers all that it holds, whichever part holds it.
#include <malloc.h>
#include <stdbool.h>
#include <stdio.h>

#include "burstfinder.h"
#include "receiver.h"

enum { CHANNELS = 64, LAP_ROWS = 600, LAPS = 400, COMPARED_LAPS = 40 };

// The allocator rounds some blocks up. test/memory.sh turns off its cache, which it counts as in use.
enum { SLACK_BYTES = 512 };

typedef struct {
  const char *title;
  bool (*is_lit)(int row, int channel, uint64_t *seed);
  size_t least_bursts;  // In each lap. This shows that the sky does what it's meant to.
  bool is_renamed;      // Whether the named channels change before every row.
} Sky;

static bool is_swept(int row, int channel, int first_row, int rows_per_channel) {
  int since = row - first_row - channel * rows_per_channel;
  return since >= 0 && since < 3 * rows_per_channel;
}

static bool bursts_among_specks(int row, int channel, uint64_t *seed) {
  return random_share(seed) < 0.002 || is_swept(row, channel, 100, 3) || is_swept(row, channel, 400, 1);
}

// A new one goes in before the wait for the last has ended, so learning never catches up.
static bool bursts_that_die_behind_a_mask(int row, int channel, uint64_t *seed) {
  (void)seed;
  return channel < 24 && is_swept(row % 100, channel, 0, 3);
}

// It always moves and never goes dark, so it's only ever cut short.
static bool endless_zigzag(int row, int channel, uint64_t *seed) {
  (void)seed;
  int step = row / 5 % 120, lit = step < 60 ? step : 120 - step;
  return channel == lit || channel == lit + 1;
}

static bool transmitters_that_come_and_go(int row, int channel, uint64_t *seed) {
  (void)seed;
  return (channel == 10 && row < 300) || (channel == 50 && row % 7 < 2) || is_swept(row, channel, 400, 1);
}

// Its bursts run together in the lowest channels, and it's cut short once in each lap.
static bool long_group(int row, int channel, uint64_t *seed) {
  (void)seed;
  int since = row - 100 - channel / 2;
  return since >= 0 && since < 400 && since % 8 < (channel < 52 ? 6 : 8);
}

static bool dense_spikes(int row, int channel, uint64_t *seed) {
  (void)row, (void)channel;
  return random_share(seed) < 0.07;
}

static size_t heap_bytes(void) {
  struct mallinfo2 info = mallinfo2();
  return info.uordblks + info.hblkhd;
}

static burstfinder_Finder new_finder(void) {
  double frequencies[CHANNELS];
  int64_t masked[CHANNELS];
  size_t masked_count = 0;
  for (int channel = 0; channel < CHANNELS; channel++) {
    frequencies[channel] = 100 - channel;
    if (channel % 16 == 15 || (channel >= 24 && channel < 36)) masked[masked_count++] = channel;
  }

  burstfinder_Settings settings = burstfinder_Settings_standard(1, 1);
  settings.max_burst_rows = LAP_ROWS / 2;
  return burstfinder_Finder_new(
    (burstfinder_F64Slice){frequencies, CHANNELS}, (burstfinder_IntSlice){masked, masked_count}, &settings).ok;
}

typedef struct { size_t least, most, bursts; } Usage;

// There's no flush, since that would let go of whatever had been left behind.
static Usage watch_laps(burstfinder_Finder *finder, Sky sky, int laps) {
  Usage usage = {.least = SIZE_MAX};
  for (int lap = 0; lap < laps; lap++) {
    uint64_t seed = 1;
    for (int row = 0; row < LAP_ROWS; row++) {
      if (sky.is_renamed) burstfinder_Finder_name_channels(finder, (burstfinder_IntSlice){&(int64_t){24 + row % 12}, 1});
      float readings[CHANNELS];
      for (int channel = 0; channel < CHANNELS; channel++) readings[channel] = sky.is_lit(row, channel, &seed) ? 130 : 100;
      burstfinder_BurstList bursts = burstfinder_Finder_push(finder, (burstfinder_F32Slice){readings, CHANNELS}).ok;
      usage.bursts += bursts.size;
      burstfinder_drop_BurstList(&bursts);

      if (row % 20 != 0) continue;
      size_t bytes = heap_bytes();
      if (bytes < usage.least) usage.least = bytes;
      if (bytes > usage.most) usage.most = bytes;
    }
  }
  return usage;
}

static bool stays_level(Sky sky) {
  burstfinder_Finder finder = new_finder();
  watch_laps(&finder, sky, COMPARED_LAPS);
  Usage early = watch_laps(&finder, sky, COMPARED_LAPS);
  watch_laps(&finder, sky, LAPS);
  Usage late = watch_laps(&finder, sky, COMPARED_LAPS);
  burstfinder_drop_Finder(&finder);

  bool ok = late.least <= early.least + SLACK_BYTES && late.most <= early.most + SLACK_BYTES &&
            late.bursts >= sky.least_bursts * COMPARED_LAPS;
  printf("%s%s: %zu to %zu bytes at first, and %zu to %zu at last, with %zu bursts\n", ok ? "" : "FAILED: ",
         sky.title, early.least, early.most, late.least, late.most, late.bursts);
  return ok;
}

int main(void) {
  bool ok = true;
  ok &= stays_level((Sky){"Bursts among specks", bursts_among_specks, 2, false});
  ok &= stays_level((Sky){"Bursts that die behind a mask", bursts_that_die_behind_a_mask, 1, false});
  ok &= stays_level((Sky){"An endless zigzag", endless_zigzag, 0, false});
  ok &= stays_level((Sky){"Transmitters that come and go", transmitters_that_come_and_go, 1, false});
  ok &= stays_level((Sky){"A long group", long_group, 2, false});
  ok &= stays_level((Sky){"Dense spikes", dense_spikes, 0, false});
  ok &= stays_level((Sky){"Bursts among names that keep changing", bursts_among_specks, 2, true});
  return !ok;
}
