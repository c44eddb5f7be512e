# Deploys
#ops/deploys

Ship small changes, early in the day.

## Rollback

- Run `ship undo`.
- Tell [[On call]], even if it worked.

## Afterward

![[On call#Handover]]
