// A compact map from network address prefixes to records, such as a region or a provider.

pub module
