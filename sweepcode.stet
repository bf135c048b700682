import ./reader/matching
import ./reader/tally
