# Dubbing Edit Lists
A library for C++ that reads and writes CMX 3600 edit decision lists, reports their gaps and
overlaps, and cuts them into reels.
