#include "sky.h"

#include <math.h>
#include <stdio.h>

#include "receiver.h"

float sky[MAX_ROWS][CHANNELS];
int row_count;
double row_seconds = 0.25;

void draw_noise(int rows, uint64_t *seed) {
  for (row_count = 0; row_count < rows; row_count++) {
    for (int channel = 0; channel < CHANNELS; channel++) sky[row_count][channel] = (float)(100 + random_normal(seed));
  }
}

void draw_bell(int mhz, double middle, double deviation, double peak) {
  for (int row = 0; row < row_count; row++) {
    double from_peak = (row * row_seconds - middle) / deviation;
    if (fabs(from_peak) < 5) sky[row][220 - mhz] += (float)(peak * exp(-from_peak * from_peak / 2));
  }
}

void draw_sweep(double start, int high, int low, double drift_rate, double deviation, double peak) {
  for (int mhz = high; mhz >= low; mhz--) draw_bell(mhz, start + (mhz - high) / drift_rate, deviation, peak);
}

void add_found(void *owner, burstfinder_BurstList bursts) {
  Found *found = owner;
  for (size_t i = 0; i < bursts.size; i++, found->count++) {
    if (found->count >= MAX_BURSTS) continue;
    found->bursts[found->count].high = bursts.data[i].high_frequency;
    found->bursts[found->count].low = bursts.data[i].low_frequency;
    found->bursts[found->count].drift_rate = bursts.data[i].drift_rate;
    found->bursts[found->count].seconds = bursts.data[i].duration_seconds;
    found->bursts[found->count].first_row = (int)bursts.data[i].area.first_row;
    found->bursts[found->count].last_row = (int)bursts.data[i].area.last_row;
    found->bursts[found->count].first_channel = (int)bursts.data[i].area.first_channel;
    found->bursts[found->count].last_channel = (int)bursts.data[i].area.last_channel;

    burstfinder_IntList masked = bursts.data[i].masked_channels;
    found->bursts[found->count].masked_count = masked.size;
    for (size_t at = 0; at < masked.size; at++) found->is_listed[masked.data[at]] = true;
    if (masked.size == 0) continue;
    found->bursts[found->count].first_masked = (size_t)masked.data[0];
    found->bursts[found->count].last_masked = (size_t)masked.data[masked.size - 1];
  }
  burstfinder_drop_BurstList(&bursts);
}

double frequency_in(Band band, int channel) {
  return band.high - (band.high - band.low) * channel / (CHANNELS - 1);
}

Found watch(bool masks_fm_band) { return watch_band((Band){220, 21}, masks_fm_band); }

Found watch_band(Band band, bool masks_fm_band) {
  Found found = {0};
  watch_each(band, masks_fm_band, add_found, &found);
  return found;
}

burstfinder_Finder finder_on(Band band, bool masks_fm_band) {
  double frequencies[CHANNELS];
  int64_t masked[CHANNELS];
  size_t masked_count = 0;
  for (int channel = 0; channel < CHANNELS; channel++) {
    double mhz = frequencies[channel] = frequency_in(band, channel);
    if (masks_fm_band && mhz >= 88 && mhz <= 108) masked[masked_count++] = channel;
  }

  burstfinder_Settings settings = burstfinder_Settings_standard(row_seconds, 0.01);
  return burstfinder_Finder_new(
    (burstfinder_F64Slice){frequencies, CHANNELS}, (burstfinder_IntSlice){masked, masked_count}, &settings).ok;
}

void watch_each(Band band, bool masks_fm_band, void (*take)(void *owner, burstfinder_BurstList), void *owner) {
  burstfinder_Finder finder = finder_on(band, masks_fm_band);
  for (int row = 0; row < row_count; row++) {
    take(owner, burstfinder_Finder_push(&finder, (burstfinder_F32Slice){sky[row], CHANNELS}).ok);
  }
  take(owner, burstfinder_Finder_flush(&finder));
  burstfinder_drop_Finder(&finder);
}

bool passes(const char *title, bool (*is_right)(uint64_t seed), int runs, int allowed) {
  int wrong = 0;
  for (int seed = 1; seed <= runs; seed++) wrong += !is_right((uint64_t)seed);
  printf("%s%s: wrong in %d of %d runs\n", wrong > allowed ? "FAILED: " : "", title, wrong, runs);
  return wrong <= allowed;
}
