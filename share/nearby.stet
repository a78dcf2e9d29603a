// The bundles that lay beside a machine when its needle broke.

pub const max_nearby = 20
