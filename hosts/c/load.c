// Tries the finder among dense spikes and masks, which is the most work that it's known to have.
#include <stdbool.h>
#include <stdio.h>
#include <string.h>
#include <time.h>

#include "burstfinder.h"
#include "receiver.h"

enum { MAX_CHANNELS = 4096 };

typedef struct {
  size_t channel_count;
  size_t mask_spacing;  // One channel in this many is named.
  double spike_share;
} Site;

static burstfinder_Finder finder_at(Site site, burstfinder_Settings settings) {
  double frequencies[MAX_CHANNELS];
  int64_t masked[MAX_CHANNELS];
  size_t masked_count = 0;
  for (size_t channel = 0; channel < site.channel_count; channel++) {
    frequencies[channel] = 400 - 355.0 * (double)channel / (double)site.channel_count;
    if (channel % site.mask_spacing == 0) masked[masked_count++] = (int64_t)channel;
  }
  return burstfinder_Finder_new((burstfinder_F64Slice){frequencies, site.channel_count},
                                (burstfinder_IntSlice){masked, masked_count}, &settings).ok;
}

// Returns the seconds of processor time that the push took.
static double push_row(burstfinder_Finder *finder, Site site, uint64_t *seed) {
  float row[MAX_CHANNELS];
  for (size_t channel = 0; channel < site.channel_count; channel++) {
    row[channel] = (float)(100 + random_normal(seed));
    if (random_share(seed) < site.spike_share) row[channel] += 30;
  }
  clock_t start = clock();
  burstfinder_BurstList bursts = burstfinder_Finder_push(finder, (burstfinder_F32Slice){row, site.channel_count}).ok;
  burstfinder_drop_BurstList(&bursts);
  return (double)(clock() - start) / CLOCKS_PER_SEC;
}

typedef struct { double slowest, total; } Times;

// The slowest push is the one that cuts a ridge short, after twenty minutes.
static Times time_pushes(Site site) {
  burstfinder_Finder finder = finder_at(site, burstfinder_Settings_standard(0.25, 0.01));
  Times times = {0};
  uint64_t seed = 1;
  for (int row = 0; row < 6000; row++) {
    double seconds = push_row(&finder, site, &seed);
    times.total += seconds;
    if (seconds > times.slowest) times.slowest = seconds;
  }
  burstfinder_drop_Finder(&finder);
  return times;
}

// Machines differ, so the limit is in terms of a quiet sky's whole run.
static bool no_push_is_far_too_slow(size_t mask_spacing, double spike_share, double quiet_runs) {
  double quiet = time_pushes((Site){MAX_CHANNELS, mask_spacing, 0}).total;
  double slowest = time_pushes((Site){MAX_CHANNELS, mask_spacing, spike_share}).slowest;
  bool ok = slowest <= quiet_runs * quiet;
  printf("%sWith one channel in %zu named, the slowest push took %.1f s, and a quiet run %.1f s\n",
         ok ? "" : "FAILED: ", mask_spacing, slowest, quiet);
  return ok;
}

// Each limit is about three times what's usual. With --worst, it tries the slowest sky that's known.
int main(int argc, char **argv) {
  bool is_worst = argc > 1 && strcmp(argv[1], "--worst") == 0;
  return !(is_worst ? no_push_is_far_too_slow(3, 0.09, 25) : no_push_is_far_too_slow(6, 0.07, 10));
}
