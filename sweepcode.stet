import ./reader/ranking
