#!/bin/sh
# A program that calls `contacts`, `moved` or `check_plan` proves their claims again too, which
# takes about a minute for each with no cache. Run this from the project's top after a change to
# those calls or their proofs.
set -eu

sh test/importing.sh 'solids.contacts(flats).size'
sh test/importing.sh 'solids.Property(flats).moved([1, 2, 3]).parts.size'
sh test/importing.sh 'solids.Property([building]).check_plan([solids.Property(flats)]).gap.volume()'
