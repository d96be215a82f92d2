# An Afternoon of House Showings

An HTTP service that arranges a buyer's tour of homes with their occupants. SPEC.md describes it.
