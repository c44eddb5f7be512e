---
aliases: [Ann]
tags: [people]
team: "[[Apollo]]"
---
Ann wrote most of Apollo, and draws up the rota.
