# codesets
Named sets over a hierarchy of medical codes, as a library for Go programs. SPEC.md says what it's for.
