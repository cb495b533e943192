# Proxy Vote Chains

A voting service for a software foundation, whose members pass proxies onward by topic. It's an
HTTP API on Postgres. SPEC.md has the brief, and NOTES.md the rules.
