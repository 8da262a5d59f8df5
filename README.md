# agreement
A Stet package that aligns the spans that several annotators marked on one text or timeline. SPEC.md says what it's to do.
