import ./reader/ranking
import ./reader/sweep
