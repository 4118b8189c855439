name,inches
Ada,65
Bo,83
Ada,65
Cy,700
Di,unknown
Eve,62
