#!/bin/sh
# Runs layouts.tests as a browser without container style queries would. Chromium can't turn those
# off, so this tests a copy of the page in which they have a name that no browser knows.
set -eu

copy=$(mktemp -d)
trap 'rm -rf "$copy"' EXIT
mkdir "$copy/site"
cp -R package.stet saved "$copy"
cp -R site/index.html site/style.css site/public site/src "$copy/site"
for sheet in site/style.css site/src/*.css; do
  sed 's/style(/unknown(/g' "$sheet" > "$copy/$sheet"
done

cd "$copy"
stet test site/src/layouts.tests
