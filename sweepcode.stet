import ./reader/ean13
