// Tests the library as a C program sees it.
#include <float.h>
#include <math.h>
#include <stdio.h>
#include <stdlib.h>
#include <string.h>

#include "burstfinder.h"
#include "receiver.h"

#define EXPECT(condition) \
  ((condition) ? (void)0 : (printf("FAILED at line %d: %s\n", __LINE__, #condition), exit(1)))

enum { MAX_CHANNELS = 4096 };

static burstfinder_Finder finder_for(const Receiver *receiver) {
  double frequencies[MAX_CHANNELS];
  for (size_t i = 0; i < receiver->channel_count; i++) frequencies[i] = receiver_frequency(receiver, i);
  burstfinder_Settings settings = burstfinder_Settings_standard(receiver->row_seconds, 0.01);
  burstfinder_FinderOrBadSetup made = burstfinder_Finder_new(
    (burstfinder_F64Slice){frequencies, receiver->channel_count}, (burstfinder_IntSlice){0}, &settings);
  EXPECT(made.kind == burstfinder_FinderOrBadSetup_ok);
  return made.ok;
}

static burstfinder_BurstList push(burstfinder_Finder *finder, const float *readings, size_t size) {
  burstfinder_BurstListOrBadRow pushed =
    burstfinder_Finder_push(finder, (burstfinder_F32Slice){readings, size});
  EXPECT(pushed.kind == burstfinder_BurstListOrBadRow_ok);
  return pushed.ok;
}

static void test_cutout_is_exact_and_outlives_the_finder(void) {
  enum { CHANNELS = 200, ROWS = 500, ODD_CHANNEL = 100 };
  static float rows[ROWS][CHANNELS];
  const float odd[] = {-0.0f, FLT_TRUE_MIN, FLT_MAX, -FLT_MAX, 0.0f};
  Source sweep = {SWEEP, 100, 1, 200, 40, 10, -40};
  Receiver receiver = {CHANNELS, 0.25, &sweep, 1, .seed = 2};
  burstfinder_Finder finder = finder_for(&receiver);

  burstfinder_BurstList found = {0};
  for (int row = 0; found.size == 0; row++) {
    EXPECT(row < ROWS);
    float buffer[CHANNELS];  // This is reused, so the library has to keep its own copy.
    receiver_read(&receiver, buffer);
    buffer[ODD_CHANNEL] = odd[row % 5];
    memcpy(rows[row], buffer, sizeof buffer);
    burstfinder_drop_BurstList(&found);
    found = push(&finder, buffer, CHANNELS);
  }
  burstfinder_drop_Finder(&finder);

  const burstfinder_Burst *burst = &found.data[0];
  EXPECT(burst->masked_channels.size == 1 && burst->masked_channels.data[0] == ODD_CHANNEL);
  burstfinder_Area area = burst->cutout.area;
  EXPECT(area.first_row == burst->area.first_row - 40 && area.last_row == burst->area.last_row);
  const float *next = burst->cutout.readings.data;
  size_t width = (size_t)(area.last_channel - area.first_channel + 1);
  for (int64_t row = area.first_row; row <= area.last_row; row++, next += width) {
    EXPECT(memcmp(next, &rows[row][area.first_channel], width * sizeof *next) == 0);
  }
  EXPECT(next == burst->cutout.readings.data + burst->cutout.readings.size);
  burstfinder_drop_BurstList(&found);
}

static void test_bad_input_is_refused(void) {
  double frequencies[] = {6, 5, 4, 3, 2, 1};
  burstfinder_Settings unset = {0};
  burstfinder_FinderOrBadSetup made =
    burstfinder_Finder_new((burstfinder_F64Slice){frequencies, 6}, (burstfinder_IntSlice){0}, &unset);
  EXPECT(made.kind == burstfinder_FinderOrBadSetup_failed);
  EXPECT(made.failed.kind == burstfinder_BadSetup_bad_setting);
  EXPECT(made.failed.bad_setting == burstfinder_Setting_row_seconds);

  burstfinder_Finder finder = finder_for(&(Receiver){.channel_count = 6, .row_seconds = 1});
  float row[] = {0, 0, 0, NAN, 0, 0};
  burstfinder_BurstListOrBadRow pushed = burstfinder_Finder_push(&finder, (burstfinder_F32Slice){row, 6});
  EXPECT(pushed.kind == burstfinder_BurstListOrBadRow_failed);
  EXPECT(pushed.failed.kind == burstfinder_BadRow_not_finite && pushed.failed.not_finite == 3);
  pushed = burstfinder_Finder_push(&finder, (burstfinder_F32Slice){row, 3});
  EXPECT(pushed.kind == burstfinder_BurstListOrBadRow_failed);
  EXPECT(pushed.failed.kind == burstfinder_BadRow_wrong_size);

  int64_t named[] = {5, 6, -1};
  burstfinder_NothingOrBadSetup given = burstfinder_Finder_name_channels(&finder, (burstfinder_IntSlice){named, 3});
  EXPECT(given.kind == burstfinder_NothingOrBadSetup_failed);
  EXPECT(given.failed.kind == burstfinder_BadSetup_no_such_channel && given.failed.no_such_channel == 6);
  given = burstfinder_Finder_name_channels(&finder, (burstfinder_IntSlice){NULL, 0});
  EXPECT(given.kind == burstfinder_NothingOrBadSetup_ok);
  burstfinder_drop_Finder(&finder);
}

static double between(uint64_t *seed, double low, double high) {
  return low * pow(high / low, random_share(seed));
}

// Each ten minutes has new transmitters and crackles, and a fast burst, a slow one or neither.
static void test_long_watch(size_t channel_count, int stretch_count) {
  enum { STRETCH_ROWS = 2400, TRANSMITTERS = 4, CRACKLES = 12 };
  Source sky[TRANSMITTERS + CRACKLES + 1];
  Receiver receiver = {channel_count, 0.25, sky, 0, .seed = 3};
  burstfinder_Finder finder = finder_for(&receiver);
  uint64_t seed = 4;

  for (int stretch = 0; stretch < stretch_count; stretch++) {
    double start = 600.0 * stretch;
    size_t count = 0;
    for (int i = 0; i < TRANSMITTERS; i++) {
      double mhz = receiver_frequency(&receiver, (size_t)(random_share(&seed) * (double)channel_count));
      sky[count++] = (Source){TRANSMITTER, start + 300 * random_share(&seed), between(&seed, 2, 300),
                              mhz, mhz, between(&seed, 1, 100), 0};
    }
    for (int i = 0; i < CRACKLES; i++) {
      sky[count++] = (Source){CRACKLE, start + 600 * random_share(&seed), between(&seed, 0.25, 0.5),
                              220, 20, between(&seed, 0.2, 30), 0};
    }
    double rate = stretch % 3 == 0 ? -between(&seed, 10, 60) : -between(&seed, 0.6, 2);
    size_t wanted = stretch % 3 != 2;
    if (wanted) sky[count++] = (Source){SWEEP, start + 120, rate < -5 ? 1 : 6, 180, 50, between(&seed, 1, 50), rate};
    receiver.source_count = count;

    size_t found = 0;
    for (int row = 0; row < STRETCH_ROWS; row++) {
      float readings[MAX_CHANNELS];
      receiver_read(&receiver, readings);
      burstfinder_BurstList bursts = push(&finder, readings, channel_count);
      for (size_t i = 0; i < bursts.size; i++) EXPECT(fabs(bursts.data[i].drift_rate / rate - 1) < 0.1);
      found += bursts.size;
      burstfinder_drop_BurstList(&bursts);
    }
    EXPECT(found == wanted);
  }
  burstfinder_drop_Finder(&finder);
}

int main(void) {
  test_cutout_is_exact_and_outlives_the_finder();
  test_bad_input_is_refused();
  test_long_watch(200, 144);  // A whole day.
  test_long_watch(MAX_CHANNELS, 3);
  puts("The C tests passed.");
}
