# Notes

## Open questions about the spec
- **The spec gives no rubric.** The weights, the severities and the two limits are our defaults, and
  the insurer should confirm or replace them. They're data, so that needs no change to the code.
- **Should anything else block acceptance?** The spec names changed amounts and missing clauses. We
  also block on any critical error, since a changed deadline shouldn't hide in a long policy.
- **Which version is right when they differ?** We take one language as the source, and judge each of
  the others against it.

## Rules that must always hold
1. A translation with a changed amount is never accepted, however long and clean the rest is, and
   whatever the rubric or a reviewer says.
2. A translation with a missing clause is never accepted either.
3. Two amounts are the same exactly when their values and units are. Separators make no difference,
   and nothing is rounded.
4. An error that both a reviewer and a check found is penalized once.
5. Merging loses nothing: every finding is reported, and a mild mark never softens a check's finding.
6. A translation that isn't accepted comes with the clauses responsible, and no clean clause is
   blamed.
