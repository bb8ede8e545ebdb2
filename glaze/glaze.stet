// Judges a glaze recipe against the potter's limits.
pub module
