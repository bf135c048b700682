import ./reader/ranking
import ./reader/stroke
