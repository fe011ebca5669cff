#!/bin/sh
# The same as importing-contacts.sh, for a program that moves a property. Run this from the
# project's top after a change to moving or its proofs.
exec sh test/importing.sh 'solids.Property(flats).moved([1, 2, 3]).parts.size'
