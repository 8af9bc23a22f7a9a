# Spacing a Treatment Course

Lays out a prepaid course of skin treatments. SPEC.md says what it's for, and NOTES.md has its rules.
