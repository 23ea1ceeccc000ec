// A nested bill of materials with buyer variations and dated changeovers, for a C program to call.
