#!/bin/sh
# buy-bundle REFERENCE PHONE PRODUCT PRICE
# This stands in for the carrier's billing system, and charges nobody.
set -eu
if [ "${4%.*}" -ge 500 ]; then exit 200; fi
echo "buy-bundle: sold $3 to $2 for $4 birr, as $1" >&2
