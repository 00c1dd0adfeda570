# Solar Radio Burst Finder

A library for C programs that traces sweeping bursts through a stream of solar radio spectra.
