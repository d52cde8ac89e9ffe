# profiles
A Stet package that profiles every field of any record type. SPEC.md says what it's for.
