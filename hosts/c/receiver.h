// A simulated receiver, which stands in for an observatory's hardware. Its readings are in dB.
#ifndef RECEIVER_H
#define RECEIVER_H

#include <stddef.h>
#include <stdint.h>

typedef enum { SWEEP, TRANSMITTER, CRACKLE } SourceKind;

// Something that adds power between two frequencies.
typedef struct {
  SourceKind kind;
  double start;    // In seconds. For a sweep, it's when the peak is at `high`.
  double seconds;  // How long it lasts in one channel.
  double high, low;   // In MHz.
  double power;       // As a multiple of the quiet sky's.
  double drift_rate;  // For a sweep, in MHz a second.
} Source;

typedef struct {
  size_t channel_count;
  double row_seconds;
  const Source *sources;
  size_t source_count;
  uint64_t seed;
  int64_t next_row;
} Receiver;

// The channels are evenly spaced, from 220 MHz down to just over 20.
double receiver_frequency(const Receiver *receiver, size_t channel);

// Fills `readings` with the next row.
void receiver_read(Receiver *receiver, float *readings);

// Returns a number from 0 up to 1.
double random_share(uint64_t *seed);

// Returns a number whose mean is 0 and whose standard deviation is 1.
double random_normal(uint64_t *seed);

#endif
