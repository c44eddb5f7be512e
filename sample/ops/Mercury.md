#ops/hosts

The build machine under Ann's desk. Deploys start here.
