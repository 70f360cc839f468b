# The scripts here start by reading this in. It leaves them in the folder of a new program that has
# added the package, with the package's folder in $package and what `stet add` said in added.txt.
# It has no #! line, so that it isn't run as a test itself.

package=$PWD
folder=$(mktemp -d)
trap 'rm -rf "$folder"' EXIT
cd "$folder"
stet new importer tool empty > /dev/null
cd importer
rm -f src/main.tests
stet add "$package" geometry/outline > added.txt
