# copperline

Works out what a broadband line can carry. SPEC.md has the brief.
