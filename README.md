# Tenants of the Old Oak

A bird-drafting game where nest holes only get wider, and one new arrival can set off a chain of evictions.
