import ./reader/matching
