# Steel model extracts
A library for C++ that cuts the pieces of one crane lift out of a building model in STEP text.
