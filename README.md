# rightsize

Records what recurring jobs really use, and derives a few limit classes that fit them.
