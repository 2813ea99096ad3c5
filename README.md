# benchmarks

A Stet package that fetches benchmark heights of record from a register, and carries each to the day of observation by its subsidence rate.
