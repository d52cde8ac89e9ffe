// README.md gives these, and what they mean for the errors.
expect Options {} == Options { precision: 14, quantile_capacity: 2048, common_capacity: 1000 }
