# Fitting a Sewing Pattern

An HTTP service that guides a home sewist through fitting a pattern. Publishers enter patterns such
as examples/blouse.json.
