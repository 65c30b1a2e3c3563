# A script includes this to go into a new project that has added the package, as a user's would. It
# sets $package to the package's folder, and $work to a folder that's removed when the script ends.

package=$PWD
work=$(mktemp -d)
trap 'rm -rf "$work"' EXIT
stet new "$work/user" tool empty
cd "$work/user"
stet add "$package" games/odds
rm -f src/*.tests
