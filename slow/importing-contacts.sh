#!/bin/sh
# A program that calls `contacts` proves its claims again too, which takes about a minute with no
# cache. Run this from the project's top after a change to `contacts` or its proofs.
exec sh test/importing.sh 'solids.contacts(flats).size'
