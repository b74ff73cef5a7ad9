# Blast Clearance Controller

An HTTP service on Postgres that runs quarry blast checklists, and grants authority to fire only
while every zone's all-clear is fresh. SPEC.md is the brief, and NOTES.md has the rules.
