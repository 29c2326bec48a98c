# herdcode

A package in which livestock tags send only the low digits of their positions, and the receiver resolves them using the rest of the herd.
