# turnpath
Smooth paths through timed 3D orientations, as a Stet package.
