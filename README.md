# Substitute Parts for Kits

An HTTP service on Postgres that finds stocked substitutes for a hobby kit's missing parts. SPEC.md describes it.
