#!/bin/sh
# gift-bundle REFERENCE PHONE PRODUCT PRICE RECIPIENT
# This stands in for the carrier's billing system, and charges nobody.
set -eu
case "$5" in 2517*) exit 202 ;; esac
if [ "${4%.*}" -ge 500 ]; then exit 200; fi
echo "gift-bundle: sold $3 to $2 for $4 birr, for $5 to use, as $1" >&2
