// Replacing "Still out" with a time.
