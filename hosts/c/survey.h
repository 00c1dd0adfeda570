// Draws bursts whose true peaks are known, and judges how the finder measures them.
#ifndef SURVEY_H
#define SURVEY_H

#include "sky.h"

static const Band STRAIGHT_BAND = {220, 21}, CURVED_BAND = {400, 45};

// How a burst rises to its peak, or falls from it.
typedef enum { BELL, EXPONENTIAL, SHEER } Flank;

// It peaks at `high` MHz at `start` seconds. A curved one has no rate, width or flanks of its own.
typedef struct {
  bool is_curved;
  double start, high, low, rate, width, peak;
  Flank rise, decay;
} Drawn;

extern Drawn drawn[MAX_BURSTS];
extern size_t drawn_count;

// What the last survey reported.
extern burstfinder_Burst reported[MAX_BURSTS];
extern size_t reported_count;

// Each doubling from `low` to `high` is as likely as any other.
double between(uint64_t *seed, double low, double high);

bool chance(uint64_t *seed, double share);

// A small seed's first number is much like the next seed's.
uint64_t stirred(uint64_t seed);

Band any_band(uint64_t *seed);

// Begins a sky of noise. If the FM band is named, it's drawn too.
void begin_sky(Band band, bool names_fm_band, int rows, uint64_t *seed);

bool is_named(int channel);
double mhz_of(int channel);
double peak_time(Drawn burst, double mhz);
double half_height_width(Drawn burst, double mhz);
double power_at(Drawn burst, double mhz, double seconds);

void draw_burst(Drawn burst);

// Both ends of each range are included.
void draw_block(int first_row, int last_row, int first_channel, int last_channel, double power);

// The receiver gives no higher reading, outside the named channels.
void clip_at(double ceiling);

// Watches the sky. It ends the program if a measurement breaks a rule that must always hold.
void survey(void);

bool lists(const burstfinder_Burst *burst, int64_t channel);

// Says whether a drawn burst has to have a point in a channel that it lights, if that's unlisted.
typedef bool Judge(const Drawn *burst, double mhz);

bool every_channel(const Drawn *burst, double mhz);

// Returns the track that follows a drawn burst, or NULL. Its rate may be out by `rate_share`.
const burstfinder_Track *track_of(const Drawn *burst, Judge is_judged, double rate_share);

size_t track_count(void);

// Says whether each drawn burst has its track, and there are no others. If just one is drawn, just
// one has to be reported, with its track's rate.
bool is_tracked(Judge is_judged, double rate_share);

// The strength of the strongest peak or point.
double strongest(void);

#endif
