---
aliases: [rota, pager]
tags: ops/on-call
---
# On call

One person has the pager each week. Most alarms come from [[the billing service]].

## Handover

Say what's still open, and then read this:

![[Deploys#Afterward]]
