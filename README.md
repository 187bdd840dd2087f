# tersehead
Compresses the repetitive headers of packets on a slow link that loses some of them. SPEC.md says what it's for.
