// Finds sweeping solar radio bursts in a stream of spectra.
