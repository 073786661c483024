// Negotiates airport slots for many flights at once, with a coordinator that the caller connects.
