// Measures how well several annotators agree on the spans that they marked on one text or timeline.

pub module
