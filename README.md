# evenpaz
Divides a line into one connected piece per claimant by Even-Paz halving. SPEC.md has the brief.
