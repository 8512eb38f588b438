// Turns antenna steering matrices into a short feedback report, and back.

pub module
