// Cuts the pieces of one crane lift out of a building model in STEP text (ISO 10303-21).

// A panic would take the viewer's model with it.
must only panic explicitly
