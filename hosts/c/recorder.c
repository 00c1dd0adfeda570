// A small recorder. It pushes ten minutes from a simulated receiver, and prints each burst. If it's
// given a folder, it saves each cutout there as a PGM picture, with time running downward.
#include <inttypes.h>
#include <math.h>
#include <stdio.h>
#include <stdlib.h>

#include "burstfinder.h"
#include "receiver.h"

enum { CHANNELS = 200, ROWS = 2400 };
static const double ROW_SECONDS = 0.25;

static const Source SKY[] = {
  {TRANSMITTER, .start = 0, .seconds = 600, .high = 108, .low = 88, .power = 1000},  // FM radio
  {TRANSMITTER, .start = 0, .seconds = 600, .high = 145, .low = 145, .power = 300},
  {TRANSMITTER, .start = 110, .seconds = 25, .high = 121, .low = 121, .power = 100},
  {CRACKLE, .start = 90, .seconds = 0.25, .high = 220, .low = 20, .power = 20},
  {CRACKLE, .start = 122, .seconds = 0.25, .high = 220, .low = 20, .power = 20},
  {CRACKLE, .start = 400, .seconds = 0.5, .high = 220, .low = 20, .power = 5},
  {SWEEP, .start = 120, .seconds = 1, .high = 200, .low = 40, .power = 10, .drift_rate = -40},
  {SWEEP, .start = 240, .seconds = 8, .high = 160, .low = 60, .power = 3, .drift_rate = -0.4},
};

static bool save_picture(const char *folder, const burstfinder_Cutout *cutout) {
  const float *readings = cutout->readings.data;
  float darkest = INFINITY, brightest = -INFINITY;
  for (size_t i = 0; i < cutout->readings.size; i++) {
    darkest = fminf(darkest, readings[i]);
    brightest = fmaxf(brightest, readings[i]);
  }

  burstfinder_Area area = cutout->area;
  char path[4096];
  int size = snprintf(path, sizeof path, "%s/row-%" PRId64 "-channel-%" PRId64 ".pgm", folder,
                      area.first_row, area.first_channel);
  FILE *file = size < (int)sizeof path ? fopen(path, "wb") : NULL;
  if (!file) return false;
  fprintf(file, "P5 %" PRId64 " %" PRId64 " 255\n", area.last_channel - area.first_channel + 1,
          area.last_row - area.first_row + 1);
  for (size_t i = 0; i < cutout->readings.size; i++) {
    fputc((int)(255 * sqrtf((readings[i] - darkest) / (brightest - darkest))), file);
  }
  bool is_written = !ferror(file);
  return fclose(file) == 0 && is_written;
}

// Prints some bursts, saves them if there's a folder, and frees them.
static void report(burstfinder_BurstList bursts, const char *folder) {
  for (size_t i = 0; i < bursts.size; i++) {
    const burstfinder_Burst *burst = &bursts.data[i];
    printf("Burst at %.0f s: %.0f s long, %.0f to %.0f MHz, %.2g MHz/s, %zu channels masked\n",
           (double)burst->area.first_row * ROW_SECONDS, burst->duration_seconds,
           burst->high_frequency, burst->low_frequency, burst->drift_rate,
           burst->masked_channels.size);
    if (burst->peak.is_some) {
      const burstfinder_Peak *peak = &burst->peak.value;
      printf("  Peak of %.1f at %.2f s and %.0f MHz", peak->strength, (double)peak->row * ROW_SECONDS,
             peak->frequency);
    } else {
      printf("  No peak");
    }
    printf(", %zu %s\n", burst->tracks.size, burst->tracks.size == 1 ? "track" : "tracks");
    if (folder && !save_picture(folder, &burst->cutout)) {
      perror(folder);
      exit(1);
    }
  }
  burstfinder_drop_BurstList(&bursts);
}

int main(int argc, char **argv) {
  const char *folder = argc > 1 ? argv[1] : NULL;
  Receiver receiver = {CHANNELS, ROW_SECONDS, SKY, sizeof SKY / sizeof *SKY, .seed = 1};

  // The FM band is too wide for the finder to notice by itself, so it's named.
  double frequencies[CHANNELS];
  int64_t fm_band[CHANNELS];
  size_t fm_count = 0;
  for (int channel = 0; channel < CHANNELS; channel++) {
    frequencies[channel] = receiver_frequency(&receiver, channel);
    if (frequencies[channel] >= 88 && frequencies[channel] <= 108) fm_band[fm_count++] = channel;
  }

  burstfinder_Settings settings = burstfinder_Settings_standard(ROW_SECONDS, 0.01);
  burstfinder_FinderOrBadSetup made = burstfinder_Finder_new(
    (burstfinder_F64Slice){frequencies, CHANNELS}, (burstfinder_IntSlice){fm_band, fm_count}, &settings);
  if (made.kind == burstfinder_FinderOrBadSetup_failed) {
    fprintf(stderr, "The finder refused its setup, for reason %d.\n", made.failed.kind);
    return 1;
  }

  burstfinder_Finder *finder = &made.ok;
  for (int row = 0; row < ROWS; row++) {
    float readings[CHANNELS];
    receiver_read(&receiver, readings);
    burstfinder_BurstListOrBadRow pushed =
      burstfinder_Finder_push(finder, (burstfinder_F32Slice){readings, CHANNELS});
    if (pushed.kind == burstfinder_BurstListOrBadRow_failed) {
      fprintf(stderr, "The finder refused row %d.\n", row);
      burstfinder_drop_Finder(finder);
      return 1;
    }
    report(pushed.ok, folder);
  }

  report(burstfinder_Finder_flush(finder), folder);
  burstfinder_drop_Finder(finder);
  return 0;
}
