# desync

Finds the first cycle at which two copies of a toy machine disagree. SPEC.md says what it has to do.
