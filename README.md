# pointmap
Finds which labelled polygon contains a point. SPEC.md says what it's to do, and NOTES.md lists its rules.
