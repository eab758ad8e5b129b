# Olive mill accounts

An HTTP service that keeps an olive mill's accounts. SPEC.md says what it's for.
