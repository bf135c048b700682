import ./reader/edges
import ./reader/ranking
