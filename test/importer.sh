#!/bin/sh
# Uses the package from a separate project. Code in this one may do things that a user's can't, such
# as print a type by its parts, so its own tests don't show what a user gets.
set -eu

package=$PWD
project=$(mktemp -d)
trap 'rm -rf "$project"' EXIT
cd "$project"
stet new . tool empty > /dev/null
stet add "$package" local/arenas > /dev/null
echo '  may use Random' >> package.stet

# The demo prints the same lines there as here, with only its import changed.
sed 's|^import arenas|import local/arenas|' "$package/demo/main.stet" > src/main.stet
stet run > outside.txt
(cd "$package" && stet run demo/main.stet) > inside.txt
test -s inside.txt
diff inside.txt outside.txt

# Every public type can be printed, including any that's added later. Those left out hold the
# user's own values, are only for a visitor to call, or are in a module that users can't import.
types=$(sed -nE 's/^pub ([a-z]+ )?(type|data) ([A-Za-z]+).*/\3/p' \
  "$package/arenas.stet" "$package"/src/*.stet | grep -vxE 'Arena|Piece|Cut|Links|Keys')
{
  echo 'import local/arenas'
  for type in $types; do
    echo "pub fn show_$(echo "$type" | tr A-Z a-z)(value: arenas.$type) -> Text { \"{value}\" }"
  done
  echo 'fn main() {}'
} > src/main.stet
stet check

# A visitor can't copy its Links, since the package wouldn't hear of the handles passed to the copy.
write_visitor() {
  cat > src/main.stet <<END
import local/arenas { Handle, Links }
fn pass_on(edit part: Handle, $1 links: Links) { links.owned(edit part) }
pub fn visit(edit part: Handle, edit links: Links) { pass_on(edit part, $2) }
fn main() {}
END
}

write_visitor edit 'edit links'
stet check
write_visitor take links
if stet check > refusal.txt 2>&1; then
  echo 'a visitor that copies its Links was accepted' >&2
  exit 1
fi
grep -q "Links\` can't be copied" refusal.txt

# Each example in README.md prints what its comments say.
awk '/^```stet$/ { file = "example" ++count; next } /^```$/ { file = "" } file { print > file }' \
  "$package/README.md"
for example in example*; do
  cp "$example" src/main.stet
  stet run > printed.txt
  sed -n 's|.*Console.print.*  // ||p' "$example" | diff - printed.txt
done
