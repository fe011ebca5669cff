#!/bin/sh
# The same as importing-contacts.sh, for a program that checks a plan. Run this from the project's
# top after a change to properties or their proofs.
exec sh test/importing.sh \
  'solids.Property([building]).check_plan([solids.Property(flats)]).gap.volume()'
