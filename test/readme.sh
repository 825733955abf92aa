#!/bin/sh
# Checks that the README shows demo/zones.stet as it is, and just what it prints.
set -eu

# Prints the lines of the README's code block in a language.
block() { sed -n "/^\`\`\`$1\$/,/^\`\`\`\$/p" README.md | sed '1d;$d'; }

block stet | diff - demo/zones.stet
[ "$(stet run demo/zones.stet)" = "$(block text)" ]
