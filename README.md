# Container Consolidation Desk

An HTTP service where freight agents pack customers' shipments into shared containers, and each container's cost is divided by chargeable weight. SPEC.md has the brief, and NOTES.md the rules.
