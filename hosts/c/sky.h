// A noisy sky for trials to draw on, and a finder that watches it with the standard settings.
#ifndef SKY_H
#define SKY_H

#include <stdbool.h>
#include <stddef.h>
#include <stdint.h>

#include "burstfinder.h"

enum { CHANNELS = 200, MAX_ROWS = 8000, MAX_BURSTS = 500 };

extern float sky[MAX_ROWS][CHANNELS];
extern int row_count;
extern double row_seconds;  // It's 0.25 unless a trial changes it.

// Begins a new sky. The noise has a standard deviation of 1.
void draw_noise(int rows, uint64_t *seed);

// Adds a bell curve in time to one channel, where channel c is at 220 - c MHz. Times are in seconds.
void draw_bell(int mhz, double middle, double deviation, double peak);

void draw_sweep(double start, int high, int low, double drift_rate, double deviation, double peak);

// All of the bursts are counted, and the first few are kept, without their cutouts.
typedef struct {
  size_t count;
  struct {
    double high, low, drift_rate, seconds;
    int first_row, last_row, first_channel, last_channel;
    size_t masked_count, first_masked, last_masked;
  } bursts[MAX_BURSTS];
  bool is_listed[CHANNELS];  // Whether any burst lists each channel.
} Found;

// Adds some bursts to `owner`, which is a Found, and drops them.
void add_found(void *owner, burstfinder_BurstList bursts);

// The channels are evenly spaced, and the first is the highest. The FM band is 88 to 108 MHz.
typedef struct { double high, low; } Band;

double frequency_in(Band band, int channel);

burstfinder_Finder finder_on(Band band, bool masks_fm_band);

// Hands over what each push returns, and then what the flush does.
void watch_each(Band band, bool masks_fm_band, void (*take)(void *owner, burstfinder_BurstList), void *owner);

Found watch_band(Band band, bool masks_fm_band);

// Channel c is at 220 - c MHz.
Found watch(bool masks_fm_band);

// Tries a kind of sky with each seed from 1 to `runs`.
bool passes(const char *title, bool (*is_right)(uint64_t seed), int runs, int allowed);

#endif
