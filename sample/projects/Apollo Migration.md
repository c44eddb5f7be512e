# Apollo Migration
#project/billing/migration

We move [[Apollo]] to the new cluster in March. Until the Apollo Migration
is over, the billing service has **no deploys on Fridays**.

1. Copy the ledger with `ledger sync --all`.
2. Ask whoever is on call to watch the queue.
