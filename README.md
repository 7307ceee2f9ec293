# Log load ticketing

An HTTP service that tracks numbered log load tickets from forest to mill. SPEC.md describes it.
