# A script sources this to move into a new, empty program that has added this package. The program
# is removed when the script ends, and $package is the package's own folder.

package=$PWD
folder=$(mktemp -d)
trap 'rm -rf "$folder"' EXIT
stet new "$folder/viewer" tool empty
cd "$folder/viewer"
stet add "$package" tv/mergedlists
