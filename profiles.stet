// Profiles every field of any record type: how many values are missing, how many are distinct, and
// where their quantiles fall.

pub module
