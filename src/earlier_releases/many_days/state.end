
2811295522 79155 126 2 4899
