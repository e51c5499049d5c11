# A name, how far their timing can be off, and how long they wait before dropping, in milliseconds.
novice 300 0
regular 100 1500
expert 30 6000
