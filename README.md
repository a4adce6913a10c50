# Staging to Production Content

An HTTP service that promotes records from staging to production. See SPEC.md and NOTES.md.
