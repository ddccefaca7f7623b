# Roof Warranty Claim Desk

An HTTP service where certified installers register roofs, owners claim repairs, and a warranty desk
decides the claims. SPEC.md has its routes and rules.
