---
aliases: [the billing service]
tags: [project/billing]
---
# Apollo

Apollo sends the invoices. It took over from [[Mercury]] last spring, and
[[Ann Okafor|Ann]] looks after it. The plan to move its data is Apollo Migration.

## If it breaks

![[Deploys#Rollback]]

Then write it up in the [[Incident log]], which nobody has started yet.
