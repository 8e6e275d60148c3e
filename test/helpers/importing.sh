# Sets up projects that import the package. A script sources this from the package's folder, and
# the projects are removed when that script ends.

package=$PWD
projects=$(mktemp -d)
trap 'rm -rf "$projects"' EXIT

# Makes a project with this name, whose program is on standard input, and changes to its folder.
enter_importer() {
  mkdir "$projects/$1"
  cd "$projects/$1"
  stet new . tool empty > /dev/null < /dev/null
  rm -f src/main.tests
  cat > src/main.stet
  stet add "$package" local/perworker
}
