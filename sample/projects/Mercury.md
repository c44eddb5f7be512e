#project/retired

The old invoicing scripts. Apollo replaced them.
