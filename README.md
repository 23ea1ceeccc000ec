# Furniture parts breakdown

A nested bill of materials with buyer variations and dated changeovers, as a library for a C program.
